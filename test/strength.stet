// Plays two-player games, and checks that the computer players are as strong as NOTES.md says. The
// seeds are fixed, so each run gives the same figures. Pass a number to play that many games each.
import random
import /src/bot { Level }
import /src/command { Action }
import /src/game { Game }
import /src/lump { Move }
import ./helpers/arguments
import ./helpers/bot_game { Outcome }
import ./helpers/people

const usual_games = 50

// A game that goes on for longer than this has stalled.
const most_rounds = 100

type Opponent = plain | passer

fn main() {
  games = arguments.number_of("games") else usual_games
  check(:easy, :plain, games, most_rounds, 15, 40)
  check(:hard, :plain, games, most_rounds, 65, 100)
  for level in Level.all { check(level, :passer, games, 30, 99, 100) }
}

// The computer player has to win between these percentages of the games, within that many rounds.
fn check(level: Level, opponent: Opponent, games: Int, rounds: Int, least: Int, most: Int) {
  var wins = 0, longest = 0
  for seed in 0..games {
    outcome = play(level, opponent, seed)
    if outcome.has_bot_won and outcome.rounds <= rounds { wins += 1 }
    longest = max(longest, outcome.rounds)
  }

  Console.print("{level} against {opponent}: won {wins} of {games}, in at most {longest} rounds")
  if not (least * games <= 100 * wins <= most * games) { panic("that is out of bounds") }
}

fn play(level: Level, opponent: Opponent, seed: Int) -> Outcome {
  var rng = random.new(seed)
  dealt = game.deal(["bot", "ann"], edit rng)
  outcome = bot_game.play(dealt, level, most_rounds, edit rng, (playing, _, chance) => {
    match opponent {
      :plain => plain_action(playing, edit chance)
      :passer => :done
    }
  })

  if outcome.rounds > most_rounds { panic("game {seed} of {level} against {opponent} stalled") }
  outcome
}

// Claims whenever it can. Otherwise it makes a random allowed x-to-o move from `fit` for its
// nearest card, or passes if there's none. It works that out for itself, apart from the computer
// players that are measured against it.
fn plain_action(playing: Game, edit rng: random.Rng) -> Action {
  card = playing.current().hand.min_by(held => playing.out_of_place(held)) else panic("no cards")
  if playing.is_close_enough(card) { return :claim_card(card) }
  if playing.moves_left == 0 { return :done }

  fit = playing.best_fit(card)
  wanted = Set.of(card.shape().cubes.filter_map(cube => fit.place(cube)))
  var moves = List<Move>()
  for x in playing.clay.cubes.difference(wanted) {
    for o in wanted.difference(playing.clay.cubes) { moves.push(Move { from: x, to: o }) }
  }

  rng.shuffle(edit moves)
  people.first_move_or_pass(playing.clay, moves)
}
