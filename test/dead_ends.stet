// Checks that a computer player gets to its cards once people only pass, however they've shaped the
// clay. The seeds are fixed. Pass a number to play that many games at each level for each habit.
import random
import /src/bot { Level, View }
import /src/cards { Card }
import /src/command { Action }
import /src/form
import /src/game
import /src/grid { Cell }
import /src/lump { Lump, Move }
import ./helpers/arguments
import ./helpers/bot_game
import ./helpers/clays
import ./helpers/people

// Each of these is at most 9 moves from being close enough to any card.
const hard_clays = [
  clays.cornered,
  "1a1 1a2 1a3 1b1 1b2 1b3 1c1 1c2 1c3 2a3 3a3 3c3 4a3 4b3 4b4 4b5 4c3 4c4 4c5 4d3 4d5 4e3 4e4 4e5",
  "1a1 1a2 1a3 1a4 1b2 1b3 2a1 2a2 2a3 3a1 3a3 4a1 4a3 4b3 4c3 4c4 4c5 4d3 4d5 4e3 4e4 4e5 5a1 5a3",
  "1b2 2a2 2a3 2b2 2b3 3a2 3a3 3b2 3b3 4a3 4b1 4b2 4b3 4b4 4b5 4c1 4c2 4c4 4c5 4d1 4d2 4d3 4d4 4d5",
]

// How three people move, in the rounds before they begin to pass.
table Habit   | usual_games: Int {
  to_1a1      | 100  // for 8 rounds, with ties in alphabetical order. The rest are drawn at random.
  to_a_cell   | 15
  from_a_cell | 15
  at_random   | 15
}

const rounds_to_claim = 20
const rounds_to_win = 30

fn main() {
  games = arguments.number_of("games")
  var is_ok = true
  for number, names in hard_clays {
    clay = clays.of_names(names)
    rounds = Level.all.flat_map(level => hands().map(hand => time_a_claim(level, clay, hand)))
    if not check("clay {number + 1}", rounds, rounds_to_claim, 100) { is_ok = false }
  }

  for habit in Habit.all {
    count = 2 * (games else habit.usual_games)
    rounds = List.filled_by(count, seed => time_a_win(Level.all[seed % 2], habit, seed))
    if not check(habit.name, rounds, rounds_to_win, 99) { is_ok = false }
  }

  if not is_ok { panic("a computer player got stuck") }
}

// Returns whether that percentage of the tries took no more rounds than the limit.
fn check(what: Str, rounds: [Int], limit: Int, percent: Int) -> Bool {
  in_time = rounds.filter(each => each <= limit)
  Console.print("{what}: {in_time.size} of {rounds.size}, in at most {in_time.max() else 0} rounds")
  100 * in_time.size >= percent * rounds.size
}

// Every hand that can be dealt, and the hanger with each hard card.
fn hands() -> List<List<Card>> {
  var all = List<List<Card>>()
  for hard in Card.all.filter(card => card.difficulty is :hard) {
    all.push([:hanger, hard])
    for medium in Card.all.filter(card => card.difficulty is :medium) {
      for easy in Card.all.filter(card => card.difficulty is :easy) {
        all.push([easy, medium, hard])
      }
    }
  }

  all
}

// Returns the round in which it claims, or one over the limit.
fn time_a_claim(level: Level, clay: Lump, hand: [Card]) -> Int {
  unseen = Card.all.filter(card => not hand.has(card))
  var view = View { clay, allowance: 8, moves_left: 2, hand, unseen }
  var rng = random.new(hand.sum(card => 1 << Int(card))), round = 1, player = bot.new(level)
  while round <= rounds_to_claim {
    match player.choose(view, rng.below(1 << 60)) {
      :move(move) => {
        view.clay.move(move) catch _ { panic("a move was refused") }
        view.moves_left -= 1
      }
      :claim_card(_) => break
      else => {
        view.moves_left = 2
        round += 1
      }
    }
  }

  round
}

// Returns how many rounds it takes to win after the people's last move, or one over the limit.
fn time_a_win(level: Level, habit: Habit, seed: Int) -> Int {
  var rng = random.new(seed)
  dealt = game.deal(["bot", "ann", "bob", "cy"], edit rng)
  shaping_rounds = if habit is :to_1a1 { 8 } else { rng.between(3, 12) }
  focus = rng.choice(grid.every_cell()) else panic("the grid has cells")
  most_rounds = shaping_rounds + rounds_to_win
  outcome = bot_game.play(dealt, level, most_rounds, edit rng, (playing, round, chance) => {
    if round > shaping_rounds or playing.moves_left == 0 { return :done }
    shaping_move(playing.clay, habit, focus, edit chance)
  })

  max(outcome.rounds - shaping_rounds, 0)
}

fn shaping_move(clay: Lump, habit: Habit, focus: Cell, edit rng: random.Rng) -> Action {
  var moves = List<Move>()
  beside =
    clay.cubes.keys().flat_map(cube => form.face_steps.filter_map(step => cube.shifted(step)))
  empty = Set.of(beside).difference(clay.cubes).keys().sorted_by(cell => cell.name())
  for from in clay.cubes.keys().sorted_by(cell => cell.name()) {
    for to in empty { moves.push(Move { from, to }) }
  }

  if habit is not :to_1a1 { rng.shuffle(edit moves) }
  moves.sort_by_int((Move { from, to }) => match habit {
    :to_1a1 => (to.x + to.y + to.z) - (from.x + from.y + from.z)
    :to_a_cell => steps(to, focus) - steps(from, focus)
    :from_a_cell => steps(from, focus) - steps(to, focus)
    :at_random => 0
  })

  people.first_move_or_pass(clay, moves)
}

fn steps(a: Cell, b: Cell) -> Int { (a.x - b.x).abs() + (a.y - b.y).abs() + (a.z - b.z).abs() }
