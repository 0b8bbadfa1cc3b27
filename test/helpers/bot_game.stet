// Plays a game of one computer player and some people, by calling the rules, with no server.
import random
import /src/bot { Level }
import /src/command { Action }
import /src/game { Game }

// A game that's cut off has no winner, and is one round over the limit.
pub data Outcome { has_bot_won: Bool, rounds: Int }

// The computer player is named "bot". `choose` acts for everyone else, given the round, from 1 on.
pub fn play(
  take playing: Game,
  level: Level,
  most_rounds: Int,
  edit rng: random.Rng,
  choose: fn(Game, Int, edit random.Rng) -> Action,
) -> Outcome {
  var player = bot.new(level), turns = 0
  loop {
    round = turns / playing.players.size + 1
    if round > most_rounds { return Outcome { has_bot_won: false, rounds: round } }

    name = copy playing.current().name
    action = if name == "bot" {
      player.choose(bot.view_of(playing), rng.below(1 << 60))
    } else {
      choose(playing, round, edit rng)
    }

    match action {
      :move(move) => playing.move(name, move)
      :claim_card(card) => playing.claim_card(name, card)
      :done => playing.end_turn(name)
      else => panic("{name} didn't play")
    } catch _ {
      panic("{name} was refused in round {round}")
    }

    if playing.winner() is not none { return Outcome { has_bot_won: name == "bot", rounds: round } }
    if playing.current().name != name { turns += 1 }
  }
}
