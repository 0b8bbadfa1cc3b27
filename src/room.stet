// The people and computer players in one room, their game, and what each of them is told.
part secrecy

import random
import ./bot { Bot, Level }
import ./cards { Card }
import ./command { Action }
import ./game { Foul, Game, max_players, moves_per_turn }
import ./lump { BadMove, Move }
import ./outbox { Outbox }
import ./route
import ./seats { Seats }
import ./session { Session }
import ./turn_clock { TurnSeconds }
import ./wording

// While there's a game, its players are just those who have seats.
pub type Room { seats: Seats = seats.new(), session: Session? = none }

pub type Refusal = name_taken | room_full | game_under_way | no_such_bot | no_game | too_busy

// In a game, it's either this person's turn or they're waiting for someone else. The time tells one
// of their turns from the next.
pub type Standing = between_games | to_play(since: MonotonicTime, is_timed: Bool) | waiting

pub fn new() -> Room { Room {} }

pub fn Room.is_empty(self) -> Bool { @seats.is_empty() }

pub fn Room.seats_taken(self) -> Int { @seats.taken.size }

fn Room.game(self) -> read Game? { @session?.game }

pub fn Room.join(edit self, name: Str) {
  claim identical(@session, old @session)

  // Computer players never keep a person out between games, and a refused join removes nobody.
  claim succeeds
    == (old @session is none
      and (old @seats.taken).count(seat => seat.is_person()) < max_players
      and every seat in old @seats.taken { seat.name != name })
  claim if fails { identical(self, old self) }

  // No person loses their seat to make way.
  claim if succeeds { @seats.people() == (old @seats).people() + 1 }

  if @seats.has(name) { fail Refusal.name_taken }
  if @seats.people() >= max_players { fail Refusal.room_full }
  if @session is not none { fail Refusal.game_under_way }
  @seats.add_person(name)
}

fn Room.add_bot(edit self, level: Level) {
  if @session is not none { fail Refusal.game_under_way }
  if @seats.is_full() { fail Refusal.room_full }
  @seats.add_bot(level)
}

fn Room.drop_bot(edit self, name: Str) {
  if @session is not none { fail Refusal.game_under_way }
  if @seats.bot_named(name) is none { fail Refusal.no_such_bot }
  @seats.remove(name)
}

pub fn Room.leave(edit self, name: Str, now: MonotonicTime) {
  // The game goes on for as long as a person is left, with the same clay and everyone else's cards.
  claim (@session is none) == (old @session is none or @seats.is_empty())

  // The room is emptied just when the leaver was its last person.
  claim (old @seats.taken).find_where(seat => seat.name == name) is some(at)
    and @seats.is_empty() == every i, seat in old @seats.taken { i == at or not seat.is_person() }
  claim if (old self).game() is some(before) and @game() is some(after) {
    identical(after.clay, before.clay)
      and after.allowance == before.allowance
      and before.players.find_where(player => player.name == name) is some(at)
      and after.players == before.players.without(at)
      // If it was the leaver's turn, the next player gets a whole one.
      and if at == before.turn {
        after.current() == before.players[(at + 1) % before.players.size]
          and after.moves_left == moves_per_turn
          and not after.has_moved
      }
  }

  // Nobody else's turn is cut short.
  claim if (old self).game() is some(before)
      and @game() is some(after)
      and before.current().name != name {
    after.current() == before.current()
      and after.moves_left == before.moves_left
      and identical(after.moves_made, before.moves_made)
      and after.has_moved == before.has_moved
  }

  // The time starts again just if it was the leaver's turn.
  claim if old @session is some(before) and @session is some(after) {
    after.clock.absent == before.clock.absent
      and after.clock.runs_from(
        if before.game.current().name == name { now } else { before.clock.began_at },
        before.clock,
      )
  }

  @seats.remove(name)
  if @seats.is_empty() { @session = none }
  if edit @session is some(playing) { playing.remove(edit @seats, name, now) }
}

// Carries out an action, or tells just that player why it's refused.
pub fn Room.act(edit self, name: Str, action: Action, now: MonotonicTime, edit rng: random.Rng) {
  // An action that isn't allowed, or that only asks something, leaves the game untouched.
  claim if (old self).game() is some(before) and not is_play(before, name, action) {
    identical(@game(), (old self).game())
  }

  // Any other is carried out, and nothing more happens.
  claim if (old self).game() is some(before)
      and @game() is some(after)
      and is_play(before, name, action) {
    is_after_play(after, before, action)
  }

  // A game ends just when a claim gives someone enough cards to win.
  claim if (old self).game() is some(before) and before.winner() is none {
    (@session is none)
      == (action is :claim_card(_)
        and is_play(before, name, action)
        and before.current().claimed.size + 1 >= game.cards_to_win)
  }

  claim if @game() is some(after) and (old self).game()?.winner() is none { after.winner() is none }

  // A game's first turn is timed from its start, and nobody has missed one.
  claim if old @session is none and @session is some(after) {
    action is :start(seconds)
      and after.clock.seconds == seconds
      and after.clock.began_at == now
      and after.clock.absent.is_empty()
      and @pauses_from(now)
  }

  // The time starts again just when the action begins a new turn. Only playing makes up for a miss.
  claim if old @session is some(before) and @session is some(after) {
    if is_play(before.game, name, action) {
      is_new_turn = action is not :undo and after.game.moves_left == moves_per_turn
      after.clock.runs_from(if is_new_turn { now } else { before.clock.began_at }, before.clock)
        and after.clock.absent == before.clock.absent.filter(each => each != name)
        and @pauses_from(now)
    } else {
      after.clock == before.clock and @bot_to_play() == (old self).bot_to_play()
    }
  }

  match action {
    :add_bot(level) => @add_bot(level)
    :drop_bot(bot_name) => @drop_bot(bot_name)
    :start(seconds) => @start(name, seconds, now, edit rng)
    :look => @seats.tell(name, wording.overview(under_way(@session).game))
    :hand => @seats.tell(name, wording.hand(under_way(@session).game, name))
    :fit(card) => @seats.tell(name, wording.comparison(under_way(@session).game, card))
    :move(move) => under_way(edit @session).move(edit @seats, name, move, now)
    :undo => under_way(edit @session).undo(edit @seats, name, now)
    :claim_card(card) => {
      under_way(edit @session).claim_card(edit @seats, name, card, now)
      if @game()?.winner() is not none { @session = none }
    }
    :done => under_way(edit @session).end_turn(edit @seats, name, now)
  } catch e {
    @seats.tell(name, match e {
      Refusal(refusal) => wording.room_refusal(refusal)
      Foul(foul) => wording.foul(foul)
      BadMove(bad_move) => wording.bad_move(bad_move)
    })
  }
}

fn under_way(playing: Session?) -> edit Session fails Refusal { playing else fail Refusal.no_game }

fn Room.start(
  edit self,
  name: Str,
  seconds: TurnSeconds,
  now: MonotonicTime,
  edit rng: random.Rng,
) {
  if @session is not none { fail Refusal.game_under_way }
  @session = session.start(edit @seats, name, seconds, now, edit rng)
}

// The action is a move, an undo, a claim or a pass that the rules allow.
spec fn is_play(playing: Game, name: Str, action: Action) -> Bool {
  playing.current().name == name and match action {
    :move(move) => playing.moves_left > 0 and playing.clay.allows(move)
    :undo => playing.moves_left < moves_per_turn and playing.current().undos_left > 0
    :claim_card(card) => playing.current().hand.has(card)
      and game.can_be_laid_close(playing.clay, card, playing.allowance)
    :done => true
    :add_bot(_) | :drop_bot(_) | :start(_) | :look | :hand | :fit(_) => false
  }
}

spec fn is_after_play(after: Game, before: Game, action: Action) -> Bool {
  match action {
    :move(move) => after.is_after_move(before, move)
    :undo => after.is_after_undo(before)
    :claim_card(card) => after.is_after_claim(before, card)
    :done => after.is_after_pass(before)
    :add_bot(_) | :drop_bot(_) | :start(_) | :look | :hand | :fit(_) => false
  }
}

pub fn Room.is_timed(self) -> Bool { @session is not none and session.is_timed(@seats) }

// Two or more people are playing, and the turn has had all of its time.
spec fn Room.is_overdue(self, now: MonotonicTime) -> Bool {
  @session is some(playing)
    and @seats.taken.count(seat => seat.is_person()) >= 2
    and now >= playing.clock.began_at + playing.clock.seconds * 1s
}

// When run_clock will next have something to do, if nobody does anything first.
pub fn Room.clock_alarm(self) -> MonotonicTime? {
  // No turn can outlast its time without an alarm.
  claim every now: MonotonicTime {
    if @is_overdue(now) { result is some(alarm) and alarm <= now }
  }

  if @is_timed() { @session?.clock.next_alarm() } else { none }
}

// The same for run_bot.
pub fn Room.bot_alarm(self) -> MonotonicTime? {
  // Nor can a computer player's pause.
  claim if @bot_to_play() is some(player) {
    result is some(alarm) and alarm <= player.paused_at + bot.pause
  }

  @bot_to_play()?.due_at()
}

// The computer player whose turn it is, if it's one's.
fn Room.bot_to_play(self) -> read Bot? {
  playing = try @game()
  @seats.bot_named(playing.current().name)
}

// If it's a computer player's turn, its pause is timed from that moment.
spec fn Room.pauses_from(self, moment: MonotonicTime) -> Bool {
  if @bot_to_play() is some(player) { player.paused_at == moment }
}

spec fn Room.plan_of(self, name: Str) -> route.Route? { @seats.bot_named(name)?.plan }

// It's a computer player's turn, and it has paused for long enough.
spec fn Room.is_bot_due(self, now: MonotonicTime) -> Bool {
  @game() is some(playing)
    and @seats.taken.find_where(seat => seat.name == playing.current().name) is some(at)
    and @seats.taken[at].occupant is :computer(player)
    and now >= player.paused_at + bot.pause
}

// If it's a computer player's turn and it has paused for long enough, it acts as a person would.
pub fn Room.run_bot(edit self, now: MonotonicTime, edit rng: random.Rng) {
  // It never acts in a person's turn, or before its pause is over.
  claim if not (old self).is_bot_due(now) { identical(self, old self) }

  // Otherwise it makes a move, a claim or a pass that the rules allow, and so the game goes on.
  claim if (old self).is_bot_due(now)
      and (old self).game() is some(before)
      and @game() is some(after) {
    @pauses_from(now) and any action: Action {
      action is not :undo
        and is_play(before, before.current().name, action)
        and is_after_play(after, before, action)
    }
  }

  // Its plan tells of its cards, so it's never handed to another player.
  claim every other: Text {
    if (old self).game() is some(before) and before.current().name != other {
      @plan_of(other) == (old self).plan_of(other)
    }
  }

  (name, action) = @let_bot_choose(now, rng.below(Int.max_value())) else return
  @act(name, action, now, edit rng)
}

// Returns the name of the computer player that's due to play, and what it does.
fn Room.let_bot_choose(edit self, now: MonotonicTime, seed: Int) -> (Text, Action)? {
  claim (result is not none) == (old self).is_bot_due(now)
  claim if result is some((name, action)) and @game() is some(playing) {
    is_play(playing, name, action)
      and action is not :undo
      // It claims whenever it can.
      and every card in playing.current().hand {
        if game.can_be_laid_close(playing.clay, card, playing.allowance) {
          action is :claim_card(_)
        }
      }
  }

  playing = (try @session).game
  name = playing.current().name
  edit player = @seats.bot_named(name) else return none
  if now < player.due_at() { return none }
  (name, player.choose(bot.view_of(playing), seed))
}

// Warns the player whose turn it is, or ends their turn, if it's time to. Returns their name if
// they've now missed two in a row. They've been told so, and the caller has to make them leave.
pub fn Room.run_clock(edit self, now: MonotonicTime) -> Text? {
  // A turn that has time left goes on as it was, and so does a lone player's.
  claim if not (old self).is_overdue(now) {
    identical(@game(), (old self).game())
      and result is none
      and if old @session is some(before) and @session is some(after) {
        after.clock.runs_from(before.clock.began_at, before.clock)
          and after.clock.absent == before.clock.absent
      }
  }

  // Any other ends as a pass would end it. However late this call is, the next one is whole.
  claim if (old self).is_overdue(now) and old @session is some(before) {
    (name, absent) = (before.game.current().name, before.clock.absent)
    is_missed = not before.game.has_moved and (old self).bot_to_play() is none
    @session is some(after)
      and after.game.is_after_pass(before.game)
      and after.clock.runs_from(now, before.clock)
      and after.clock.absent == (if is_missed { absent + [name] } else { absent })
      and (result is not none) == (is_missed and absent.has(name))
      and (result is none or result == name)
  }

  edit playing = @session else return none
  if not session.is_timed(@seats) or now < playing.clock.next_alarm() { return none }
  if now >= playing.clock.ends_at() { return playing.time_out(edit @seats, now) }
  playing.warn(edit @seats)
  none
}

pub fn Room.standing(self, name: Str) -> Standing {
  playing = @session else return :between_games
  if playing.game.current().name != name { return :waiting }
  :to_play(playing.clock.began_at, @is_timed())
}

pub fn Room.has_output(self, name: Str) -> Bool { @seats.outbox_of(name).text != "" }

pub fn Room.take_output(edit self, name: Str) -> Outbox {
  claim identical(@session, old @session)
  claim @bot_to_play() == (old self).bot_to_play()

  replace(edit @seats.outbox_of(name), Outbox {})
}
