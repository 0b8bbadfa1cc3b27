import random
import /test/helpers/clays
import ./recipes
import ./rotation
import ./grid { Cell }

// Reads a picture back as a player would, by its slices' headings, and returns the marks in it.
fn marks_in(text: Str) -> Map<Cell, Text> {
  var marks = Map<Cell, Text>(), slices = List<Text>()
  for line in text.lines() {
    words = line.words().list()
    if words[0] == "slice" { slices = words.chunks(2).map(pair => pair[1]) }
    if not line[0].is_digit() { continue }

    for i, row in words.chunks(8).list() {
      for x, mark in row[1..] {
        cell = clays.cell("{slices[i]}{Char("abcdefg"[x])}{row[0]}")
        if mark != "." { marks[cell] = mark }
      }
    }
  }

  marks
}

// Whether the card can be laid so that these are all of its cubes that are inside the grid.
fn is_part_in_grid(part: Set<Cell>, card: Card) -> Bool {
  rotation.all().any(turning => {
    turned = card.shape().cubes.map(cube => turning.turn(cube))
    turned.any(anchor => {
      shift = anchor.shift_to(part.key_at(0))
      Set.of(turned.filter_map(cube => cube.shifted(shift))) == part
    })
  })
}

// Checks all that `fit` says about a card, and returns how many of its cubes stick out.
fn check_comparison(playing: Game, card: Card) -> Int {
  text = comparison(playing, card)
  marks = marks_in(text)
  clay = Set.of(marks.filter((_, mark) => mark != "o").keys())
  wanted = Set.of(marks.filter((_, mark) => mark != "x").keys())
  expect clay == playing.clay.cubes and is_part_in_grid(wanted, card)

  // Each x is out of place, and has either an o to go to or a place outside the grid.
  misplaced = clay.difference(wanted).size
  expect misplaced == playing.out_of_place(card)
  expect text.starts_with("The {card.name} at its best fit, with {misplaced} cube")

  outside = 24 - wanted.size
  expect text.ends_with(match outside {
    0 => "o is where a cube is wanted.\n"
    1 => "wanted.\nIt sticks out of the grid by 1 cube.\n"
    else => "wanted.\nIt sticks out of the grid by {outside} cubes.\n"
  })

  outside
}

test "fit shows each card truly, all the way from the doughnut to any card" {
  var rng = random.new(1), playing = game.deal(["ann"], edit rng), times_outside = 0
  for move in recipes.moves_to(each(Card.all)) {
    times_outside += Card.all.count(card => check_comparison(playing, card) > 0)
    playing.move("ann", move)
    playing.end_turn("ann")
  }

  expect times_outside > 0
}
