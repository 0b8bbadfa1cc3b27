// A game that's under way, with its clock. Each step in it is announced to the room's seats.
import random
import ./cards { Card }
import ./game { Game, moves_per_turn }
import ./lump { Move }
import ./seats { Seats }
import ./turn_clock { TurnClock, TurnSeconds }
import ./wording

pub type Session { pub readonly game: Game, pub readonly clock: TurnClock }

// A game with one person has no clock.
pub fn is_timed(seats: Seats) -> Bool { seats.people() > 1 }

pub fn start(
  edit seats: Seats,
  starter: Str,
  seconds: TurnSeconds,
  now: MonotonicTime,
  edit rng: random.Rng,
) -> Session {
  var started = Session { game: game.deal(seats.names(), edit rng), clock: turn_clock.new(seconds) }
  seats.tell_everyone(wording.started(started.game, starter))
  if is_timed(seats) { seats.tell_everyone(wording.turn_length(seconds)) }
  seats.deal_in(started.game)
  started.begin_turn(edit seats, now)
  started
}

fn Session.begin_turn(edit self, edit seats: Seats, now: MonotonicTime) {
  @clock.begin_turn(now)
  seats.tell_everyone(wording.whose_turn(@game))
  seats.prompt(@game, now)
}

pub fn Session.move(edit self, edit seats: Seats, name: Str, move: Move, now: MonotonicTime) {
  @game.move(name, move)
  @clock.note_play(name)
  seats.tell_everyone(wording.moved(@game, name, move))
  is_turn_over = @game.moves_left == moves_per_turn
  if is_turn_over { @begin_turn(edit seats, now) } else { seats.prompt(@game, now) }
}

pub fn Session.undo(edit self, edit seats: Seats, name: Str, now: MonotonicTime) {
  undone = @game.undo(name)
  @clock.note_play(name)
  seats.tell_everyone(wording.took_back(@game, name, undone.move))
  seats.prompt(@game, now)
}

// If that wins the game, no turn begins, and the caller has to drop the session.
pub fn Session.claim_card(edit self, edit seats: Seats, name: Str, card: Card, now: MonotonicTime) {
  @game.claim_card(name, card)
  @clock.note_play(name)
  seats.tell_everyone(wording.claimed(@game, name, card))
  winner = @game.winner() else return @begin_turn(edit seats, now)
  seats.tell_everyone(wording.won(winner))
}

pub fn Session.end_turn(edit self, edit seats: Seats, name: Str, now: MonotonicTime) {
  @game.end_turn(name)
  @clock.note_play(name)
  @begin_turn(edit seats, now)
}

// Takes out a player who has just left their seat.
pub fn Session.remove(edit self, edit seats: Seats, name: Str, now: MonotonicTime) {
  was_their_turn = @game.current().name == name
  @game.remove(name)
  if was_their_turn { @begin_turn(edit seats, now) }
}

pub fn Session.warn(edit self, edit seats: Seats) {
  @clock.note_warning()
  seats.tell(@game.current().name, "You have {turn_clock.warning_seconds} seconds left.\n")
}

// Ends a turn that has had its time. Returns its player's name if they've now missed two in a row.
pub fn Session.time_out(edit self, edit seats: Seats, now: MonotonicTime) -> Text? {
  name = copy @game.current().name

  // A computer player can only be late if the server is overloaded, which mustn't cost it its seat.
  is_miss = seats.bot_named(name) is none and not @game.has_moved
  is_second_miss = is_miss and @clock.absent.has(name)
  if is_miss { @clock.note_miss(name) }
  @game.end_turn(name) catch _ { panic("it's their turn") }
  seats.tell_everyone("{name} ran out of time.\n")
  @begin_turn(edit seats, now)
  if not is_second_miss { return none }
  seats.tell(name, "You missed two turns in a row. Goodbye.\n")
  name
}
