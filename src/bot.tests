import /test/helpers/clays

fn view_with(take clay: Lump, hand: [Card], moves_left: MovesLeft = 2) -> View {
  View { clay, allowance: 3, moves_left, hand, unseen: Card.all.filter(card => not hand.has(card)) }
}

fn View.out_of_place(self) -> Int {
  @hand.map(card => @lay(card).out_of_place()).min() else panic("no cards")
}

test "a computer player claims before, between or after its moves, and makes no third" (seed: Int) {
  level = each(Level.all)
  var player = new(level)
  for moves_left in 0..=2 {
    view = view_with(Card.mug.shape(), [:key, :mug, :pipe], moves_left)
    expect player.choose(view, seed) == :claim_card(:mug)
  }

  view = view_with(Card.mug.shape(), [:key, :needle, :pipe], 0)
  expect player.choose(view, seed) == :done
}

test "a computer player heads for its nearest card, and doesn't open the same way each time" {
  level = each(Level.all)
  hand: [Card; 3] =
    each([:key, :mug, :chair], [:ring, :needle, :anchor], [:padlock, :basket, :pipe])
  var openings = List<Action>()
  for seed in 0..8 {
    var view = view_with(lump.doughnut(), hand), player = new(level)
    before = view.out_of_place()
    action = player.choose(view, seed)
    :move(move) = action else panic("it didn't move")
    view.clay.move(move)
    expect view.out_of_place() == before - 1
    openings.push_unique(action)
  }

  expect openings.size >= 2
}

// Every cube that's out of place for the needle holds the ring together.
const thin_ring = """
  ....... .......
  ..##### ...#...
  ###...# .......
  #...### ....###
  ##..#.. .......
  .####.. .......
  """

test "a computer player finds its way out of a dead end" {
  level = each(Level.all)
  clay = clays.of_drawing(thin_ring, corner: "4a1")
  var view = View { ..view_with(clay, [:needle]), allowance: 8 }
  var player = new(level)
  expect view.out_of_place() == 9
  for seed in 0..20 {
    :move(move) = player.choose(view, seed) else break
    view.clay.move(move)
    if seed == 0 { expect view.out_of_place() >= 9 }
  }

  expect view.out_of_place() == 8
}

// Returns how far it is from a card after that many moves at most, with nobody pulling against it.
fn left_alone(level: Level, cells: Str, hand: [Card], moves: Int) -> Int {
  var view = View { ..view_with(clays.of_names(cells), hand), allowance: 8 }
  var player = new(level)
  for seed in 0..moves {
    :move(move) = player.choose(view, seed) else break
    view.clay.move(move)
  }

  view.out_of_place()
}

test "a computer player gets to a card, though the way out of a dead end begins with a step back" {
  expect left_alone(each(Level.all), clays.cornered, [:hanger, each(:chair, :frame)], 20) == 8
}

// Slice 6 is much like the key, but the hole is in slice 4.
const false_key =
  "3b4 4b3 4b4 4b5 4c3 4c5 4d3 4d4 4d5 5c5 6a4 6a5 6b5 6b6 6b7 6c3 6c4 6c5 6c7 6d3 6d4 6d5 6d7 6e7"

test "a computer player starts over at the hole, if the nearest fits are all dead ends" {
  expect left_alone(each(Level.all), false_key, [:key, :hanger], 30) == 8
}
