// The people and computer players in one room, their game, and what each of them is told.
part secrecy

import random
import ./bot { Bot, Level }
import ./cards { Card }
import ./command { Action }
import ./game { Foul, Game, max_players, moves_per_turn }
import ./lump { BadMove, Move }
import ./outbox { Outbox }
import ./route
import ./seats { Seats }
import ./turn_clock { TurnClock, TurnSeconds }
import ./wording

// While there's a game, its players are just those who have seats.
pub type Room {
  seats: Seats = seats.new(),
  playing: Game? = none,
  clock: TurnClock = turn_clock.new(turn_clock.usual_seconds),  // Each game gets a new one.
}

pub type Refusal = name_taken | room_full | game_under_way | no_such_bot | no_game | too_busy

// In a game, it's either this person's turn or they're waiting for someone else. The time tells one
// of their turns from the next.
pub type Standing = between_games | to_play(since: MonotonicTime, is_timed: Bool) | waiting

pub fn new() -> Room { Room {} }

pub fn Room.is_empty(self) -> Bool { @seats.is_empty() }

pub fn Room.seats_taken(self) -> Int { @seats.taken.size }

pub fn Room.join(edit self, name: Str) {
  claim identical(@playing, old @playing) and @clock == old @clock

  // Computer players never keep a person out between games, and a refused join removes nobody.
  claim succeeds
    == (old @playing is none
      and (old @seats.taken).count(seat => seat.is_person()) < max_players
      and every seat in old @seats.taken { seat.name != name })
  claim if fails { identical(self, old self) }

  // No person loses their seat to make way.
  claim if succeeds { @seats.people() == (old @seats).people() + 1 }

  if @seats.has(name) { fail Refusal.name_taken }
  if @seats.people() >= max_players { fail Refusal.room_full }
  if @playing is not none { fail Refusal.game_under_way }
  @seats.add_person(name)
}

fn Room.add_bot(edit self, level: Level) {
  if @playing is not none { fail Refusal.game_under_way }
  if @seats.is_full() { fail Refusal.room_full }
  @seats.add_bot(level)
}

fn Room.drop_bot(edit self, name: Str) {
  if @playing is not none { fail Refusal.game_under_way }
  if @seats.bot_named(name) is none { fail Refusal.no_such_bot }
  @seats.remove(name)
}

pub fn Room.leave(edit self, name: Str, now: MonotonicTime) {
  // The game goes on for as long as a person is left, with the same clay and everyone else's cards.
  claim (@playing is none) == (old @playing is none or @seats.is_empty())

  // The room is emptied just when the leaver was its last person.
  claim (old @seats.taken).find_where(seat => seat.name == name) is some(at)
    and @seats.is_empty() == every i, seat in old @seats.taken { i == at or not seat.is_person() }
  claim if old @playing is some(before) and @playing is some(after) {
    identical(after.clay, before.clay)
      and after.allowance == before.allowance
      and before.players.find_where(player => player.name == name) is some(at)
      and after.players == before.players.without(at)
      // If it was the leaver's turn, the next player gets a whole one.
      and if at == before.turn {
        after.current() == before.players[(at + 1) % before.players.size]
          and after.moves_left == moves_per_turn
          and not after.has_moved
      }
  }

  // Nobody else's turn is cut short.
  claim if old @playing is some(before)
      and @playing is some(after)
      and before.current().name != name {
    after.current() == before.current()
      and after.moves_left == before.moves_left
      and identical(after.moves_made, before.moves_made)
      and after.has_moved == before.has_moved
  }

  // The time starts again just if it was the leaver's turn.
  claim if old @playing is some(before) and @playing is not none {
    @clock.absent == old @clock.absent
      and @clock.runs_from(
        if before.current().name == name { now } else { old @clock.began_at },
        old @clock,
      )
  }

  @seats.remove(name)
  if @seats.is_empty() { @playing = none }
  edit playing = @playing else return
  was_their_turn = playing.current().name == name
  playing.remove(name)
  if was_their_turn { @begin_turn(now) }
}

// Carries out an action, or tells just that player why it's refused.
pub fn Room.act(edit self, name: Str, action: Action, now: MonotonicTime, edit rng: random.Rng) {
  // An action that isn't allowed, or that only asks something, leaves the game untouched.
  claim if old @playing is some(before) and not is_play(before, name, action) {
    identical(@playing, old @playing)
  }

  // Any other is carried out, and nothing more happens.
  claim if old @playing is some(before)
      and @playing is some(after)
      and is_play(before, name, action) {
    is_after_play(after, before, action)
  }

  // A game ends just when a claim gives someone enough cards to win.
  claim if old @playing is some(before) and before.winner() is none {
    (@playing is none)
      == (action is :claim_card(_)
        and is_play(before, name, action)
        and before.current().claimed.size + 1 >= game.cards_to_win)
  }

  claim if @playing is some(after) and (old @playing)?.winner() is none { after.winner() is none }

  // A game's first turn is timed from its start, and nobody has missed one.
  claim if old @playing is none and @playing is not none {
    action is :start(seconds)
      and @clock.seconds == seconds
      and @clock.began_at == now
      and @pauses_from(now)
      and @clock.absent.is_empty()
  }

  // The time starts again just when the action begins a new turn. Only playing makes up for a miss.
  claim if old @playing is some(before) and @playing is some(after) {
    if is_play(before, name, action) {
      is_new_turn = action is not :undo and after.moves_left == moves_per_turn
      @clock.runs_from(if is_new_turn { now } else { old @clock.began_at }, old @clock)
        and @pauses_from(now)
        and @clock.absent == (old @clock.absent).filter(each => each != name)
    } else {
      @clock == old @clock and @bot_to_play() == (old self).bot_to_play()
    }
  }

  match action {
    :add_bot(level) => @add_bot(level)
    :drop_bot(bot_name) => @drop_bot(bot_name)
    :start(seconds) => @start(name, seconds, now, edit rng)
    :look => @seats.tell(name, wording.overview(@game()))
    :hand => @seats.tell(name, wording.hand(@game(), name))
    :fit(card) => @seats.tell(name, wording.comparison(@game(), card))
    :move(move) => @move(name, move, now)
    :undo => @undo(name, now)
    :claim_card(card) => @claim_card(name, card, now)
    :done => @end_turn(name, now)
  } catch e {
    @seats.tell(name, match e {
      Refusal(refusal) => wording.room_refusal(refusal)
      Foul(foul) => wording.foul(foul)
      BadMove(bad_move) => wording.bad_move(bad_move)
    })
  }
}

// The action is a move, an undo, a claim or a pass that the rules allow.
spec fn is_play(playing: Game, name: Str, action: Action) -> Bool {
  playing.current().name == name and match action {
    :move(move) => playing.moves_left > 0 and playing.clay.allows(move)
    :undo => playing.moves_left < moves_per_turn and playing.current().undos_left > 0
    :claim_card(card) => playing.current().hand.has(card)
      and game.can_be_laid_close(playing.clay, card, playing.allowance)
    :done => true
    :add_bot(_) | :drop_bot(_) | :start(_) | :look | :hand | :fit(_) => false
  }
}

spec fn is_after_play(after: Game, before: Game, action: Action) -> Bool {
  match action {
    :move(move) => after.is_after_move(before, move)
    :undo => after.is_after_undo(before)
    :claim_card(card) => after.is_after_claim(before, card)
    :done => after.is_after_pass(before)
    :add_bot(_) | :drop_bot(_) | :start(_) | :look | :hand | :fit(_) => false
  }
}

// A game with one person has no clock.
pub fn Room.is_timed(self) -> Bool { @playing is not none and @seats.people() > 1 }

// Two or more people are playing, and the turn has had all of its time.
spec fn Room.is_overdue(self, now: MonotonicTime) -> Bool {
  @playing is not none
    and @seats.taken.count(seat => seat.is_person()) >= 2
    and now >= @clock.began_at + @clock.seconds * 1s
}

// When run_clock will next have something to do, if nobody does anything first.
pub fn Room.clock_alarm(self) -> MonotonicTime? {
  // No turn can outlast its time without an alarm.
  claim every now: MonotonicTime {
    if @is_overdue(now) { result is some(alarm) and alarm <= now }
  }

  if @is_timed() { @clock.next_alarm() } else { none }
}

// The same for run_bot.
pub fn Room.bot_alarm(self) -> MonotonicTime? {
  // Nor can a computer player's pause.
  claim if @bot_to_play() is some(player) {
    result is some(alarm) and alarm <= player.paused_at + bot.pause
  }

  @bot_to_play()?.due_at()
}

// The computer player whose turn it is, if it's one's.
fn Room.bot_to_play(self) -> read Bot? {
  playing = try @playing
  @seats.bot_named(playing.current().name)
}

// If it's a computer player's turn, its pause is timed from that moment.
spec fn Room.pauses_from(self, moment: MonotonicTime) -> Bool {
  if @bot_to_play() is some(player) { player.paused_at == moment }
}

spec fn Room.plan_of(self, name: Str) -> route.Route? { @seats.bot_named(name)?.plan }

// It's a computer player's turn, and it has paused for long enough.
spec fn Room.is_bot_due(self, now: MonotonicTime) -> Bool {
  @playing is some(playing)
    and @seats.taken.find_where(seat => seat.name == playing.current().name) is some(at)
    and @seats.taken[at].occupant is :computer(player)
    and now >= player.paused_at + bot.pause
}

// If it's a computer player's turn and it has paused for long enough, it acts as a person would.
pub fn Room.run_bot(edit self, now: MonotonicTime, edit rng: random.Rng) {
  // It never acts in a person's turn, or before its pause is over.
  claim if not (old self).is_bot_due(now) { identical(self, old self) }

  // Otherwise it makes a move, a claim or a pass that the rules allow, and so the game goes on.
  claim if (old self).is_bot_due(now) and old @playing is some(before) and @playing is some(after) {
    @pauses_from(now) and any action: Action {
      action is not :undo
        and is_play(before, before.current().name, action)
        and is_after_play(after, before, action)
    }
  }

  // Its plan tells of its cards, so it's never handed to another player.
  claim every other: Text {
    if old @playing is some(before) and before.current().name != other {
      @plan_of(other) == (old self).plan_of(other)
    }
  }

  (name, action) = @let_bot_choose(now, rng.below(Int.max_value())) else return
  @act(name, action, now, edit rng)
}

// Returns the name of the computer player that's due to play, and what it does.
fn Room.let_bot_choose(edit self, now: MonotonicTime, seed: Int) -> (Text, Action)? {
  claim (result is not none) == (old self).is_bot_due(now)
  claim if result is some((name, action)) and @playing is some(playing) {
    is_play(playing, name, action)
      and action is not :undo
      // It claims whenever it can.
      and every card in playing.current().hand {
        if game.can_be_laid_close(playing.clay, card, playing.allowance) {
          action is :claim_card(_)
        }
      }
  }

  playing = try @playing
  name = playing.current().name
  edit player = @seats.bot_named(name) else return none
  if now < player.due_at() { return none }
  (name, player.choose(bot.view_of(playing), seed))
}

// Warns the player whose turn it is, or ends their turn, if it's time to. Returns their name if
// they've now missed two in a row. They've been told so, and the caller has to make them leave.
pub fn Room.run_clock(edit self, now: MonotonicTime) -> Text? {
  // A turn that has time left goes on as it was, and so does a lone player's.
  claim if not (old self).is_overdue(now) {
    identical(@playing, old @playing)
      and @clock.runs_from(old @clock.began_at, old @clock)
      and @clock.absent == old @clock.absent
      and result is none
  }

  // Any other ends as a pass would end it. However late this call is, the next one is whole.
  claim if (old self).is_overdue(now) and old @playing is some(before) {
    name = before.current().name
    is_missed = not before.has_moved and (old self).bot_to_play() is none
    @playing is some(after)
      and after.is_after_pass(before)
      and @clock.runs_from(now, old @clock)
      and @clock.absent == (if is_missed { old @clock.absent + [name] } else { old @clock.absent })
      and (result is not none) == (is_missed and (old @clock.absent).has(name))
      and (result is none or result == name)
  }

  if not @is_timed() or now < @clock.next_alarm() { return none }

  // A computer player can only be late if the server is overloaded, which mustn't cost it its seat.
  is_person = @bot_to_play() is none
  edit playing = @playing else panic("only a game is timed")
  name = copy playing.current().name
  if now < @clock.ends_at() {
    @clock.note_warning()
    @seats.tell(name, "You have {turn_clock.warning_seconds} seconds left.\n")
    return none
  }

  is_miss = is_person and not playing.has_moved
  is_second_miss = is_miss and @clock.absent.has(name)
  if is_miss { @clock.note_miss(name) }
  playing.end_turn(name) catch _ { panic("it's their turn") }
  @seats.tell_everyone("{name} ran out of time.\n")
  @begin_turn(now)
  if not is_second_miss { return none }
  @seats.tell(name, "You missed two turns in a row. Goodbye.\n")
  name
}

fn Room.game(self) -> edit Game fails Refusal { @playing else fail Refusal.no_game }

fn Room.start(
  edit self,
  name: Str,
  seconds: TurnSeconds,
  now: MonotonicTime,
  edit rng: random.Rng,
) {
  if @playing is not none { fail Refusal.game_under_way }
  @playing = game.deal(@seats.names(), edit rng)
  @clock = turn_clock.new(seconds)
  @seats.tell_everyone(wording.started(@game(), name))
  if @is_timed() { @seats.tell_everyone(wording.turn_length(seconds)) }
  @seats.deal_in(@playing else panic("the game was just dealt"))
  @begin_turn(now)
}

fn Room.move(edit self, name: Str, move: Move, now: MonotonicTime) {
  @game().move(name, move)
  @clock.note_play(name)
  @seats.tell_everyone(wording.moved(@game(), name, move))
  if @game().moves_left == moves_per_turn { @begin_turn(now) } else { @prompt(now) }
}

fn Room.undo(edit self, name: Str, now: MonotonicTime) {
  undone = @game().undo(name)
  @clock.note_play(name)
  @seats.tell_everyone(wording.took_back(@game(), name, undone.move))
  @prompt(now)
}

fn Room.claim_card(edit self, name: Str, card: Card, now: MonotonicTime) {
  @game().claim_card(name, card)
  @clock.note_play(name)
  @seats.tell_everyone(wording.claimed(@game(), name, card))
  winner = @game().winner() else return @begin_turn(now)
  @seats.tell_everyone(wording.won(winner))
  @playing = none
}

fn Room.end_turn(edit self, name: Str, now: MonotonicTime) {
  @game().end_turn(name)
  @clock.note_play(name)
  @begin_turn(now)
}

fn Room.begin_turn(edit self, now: MonotonicTime) {
  @clock.begin_turn(now)
  @seats.tell_everyone(wording.whose_turn(@playing else panic("only a game has turns")))
  @prompt(now)
}

fn Room.prompt(edit self, now: MonotonicTime) {
  @seats.prompt(@playing else panic("only a game has turns"), now)
}

pub fn Room.standing(self, name: Str) -> Standing {
  playing = @playing else return :between_games
  if playing.current().name == name { :to_play(@clock.began_at, @is_timed()) } else { :waiting }
}

pub fn Room.has_output(self, name: Str) -> Bool { @seats.outbox_of(name).text != "" }

pub fn Room.take_output(edit self, name: Str) -> Outbox {
  claim identical(@playing, old @playing) and @clock == old @clock
  claim @bot_to_play() == (old self).bot_to_play()

  replace(edit @seats.outbox_of(name), Outbox {})
}
