// One room: who may join it, and what comes of each action there. Its parts have what happens with
// time alone, when a turn runs out or a computer player is due to play.
part room/timing, room/bots, secrecy

import random
import ./bot { Bot, Level }
import ./cards { Card }
import ./command { Action }
import ./game { Foul, Game, max_players, moves_per_turn }
import ./lump { BadMove, Move }
import ./outbox { Outbox }
import ./seats { Seats }
import ./session { Session }
import ./turn_clock { TurnSeconds }
import ./wording

// While there's a game, its players are just those who have seats.
pub type Room { seats: Seats = seats.new(), session: Session? = none }

pub type Refusal = name_taken | room_full | game_under_way | no_such_bot | no_game

// In a game, it's either this person's turn or they're waiting for someone else. The time tells one
// of their turns from the next.
pub type Standing = between_games | to_play(since: MonotonicTime, is_timed: Bool) | waiting

pub fn new() -> Room { Room {} }

pub fn Room.is_empty(self) -> Bool { @seats.is_empty() }

fn Room.game(self) -> read Game? { @session?.game }

pub fn Room.join(edit self, name: Str) {
  claim identical(@session, old @session)

  // Computer players never keep a person out between games, and a refused join removes nobody.
  claim succeeds
    == (old @session is none
      and (old @seats.taken).count(seat => seat.is_person()) < max_players
      and every seat in old @seats.taken { seat.name != name })
  claim if fails { identical(self, old self) }

  // No person loses their seat to make way.
  claim if succeeds { @seats.people() == (old @seats).people() + 1 }

  if @refusal_of(name) is some(refusal) { fail refusal }
  @seats.add_person(name)
}

pub fn Room.would_seat(self, name: Str) -> Bool { @refusal_of(name) is none }

fn Room.refusal_of(self, name: Str) -> Refusal? {
  if @seats.has(name) { return :name_taken }
  if @seats.people() >= max_players { return :room_full }
  if @session is not none { return :game_under_way }
  none
}

fn Room.add_bot(edit self, level: Level) {
  if @refusal_of_a_bot() is some(refusal) { fail refusal }
  @seats.add_bot(level)
}

pub fn Room.would_seat_a_bot(self) -> Bool { @refusal_of_a_bot() is none }

fn Room.refusal_of_a_bot(self) -> Refusal? {
  if @session is not none { return :game_under_way }
  if @seats.is_full() { return :room_full }
  none
}

fn Room.drop_bot(edit self, name: Str) {
  if @session is not none { fail Refusal.game_under_way }
  if @seats.bot_named(name) is none { fail Refusal.no_such_bot }
  @seats.remove(name)
}

pub fn Room.leave(edit self, name: Str, now: MonotonicTime) {
  // The game goes on for as long as a person is left, with the same clay and everyone else's cards.
  claim (@session is none) == (old @session is none or @seats.is_empty())

  // The room is emptied just when the leaver was its last person.
  claim (old @seats.taken).find_where(seat => seat.name == name) is some(at)
    and @seats.is_empty() == every i, seat in old @seats.taken { i == at or not seat.is_person() }
  claim if (old self).game() is some(before) and @game() is some(after) {
    identical(after.clay, before.clay)
      and after.allowance == before.allowance
      and before.players.find_where(player => player.name == name) is some(at)
      and after.players == before.players.without(at)
      // If it was the leaver's turn, the next player gets a whole one.
      and if at == before.turn {
        after.current() == before.players[(at + 1) % before.players.size]
          and after.moves_left == moves_per_turn
          and not after.has_moved
      }
  }

  // Nobody else's turn is cut short.
  claim if (old self).game() is some(before)
      and @game() is some(after)
      and before.current().name != name {
    after.current() == before.current()
      and after.moves_left == before.moves_left
      and identical(after.moves_made, before.moves_made)
      and after.has_moved == before.has_moved
  }

  // The time starts again just if it was the leaver's turn.
  claim if old @session is some(before) and @session is some(after) {
    after.clock.absent == before.clock.absent
      and after.clock.runs_from(
        if before.game.current().name == name { now } else { before.clock.began_at },
        before.clock,
      )
  }

  @seats.remove(name)
  if @seats.is_empty() { @session = none }
  if edit @session is some(playing) { playing.remove(edit @seats, name, now) }
}

// Carries out an action, or tells just that player why it's refused.
pub fn Room.act(edit self, name: Str, action: Action, now: MonotonicTime, edit rng: random.Rng) {
  // An action that isn't allowed, or that only asks something, leaves the game untouched.
  claim if (old self).game() is some(before) and not is_play(before, name, action) {
    identical(@game(), (old self).game())
  }

  // Any other is carried out, and nothing more happens.
  claim if (old self).game() is some(before)
      and @game() is some(after)
      and is_play(before, name, action) {
    is_after_play(after, before, action)
  }

  // A game ends just when a claim gives someone enough cards to win.
  claim if (old self).game() is some(before) and before.winner() is none {
    (@session is none)
      == (action is :claim_card(_)
        and is_play(before, name, action)
        and before.current().claimed.size + 1 >= game.cards_to_win)
  }

  claim if @game() is some(after) and (old self).game()?.winner() is none { after.winner() is none }

  // A game's first turn is timed from its start, and nobody has missed one.
  claim if old @session is none and @session is some(after) {
    action is :start(seconds)
      and after.clock.seconds == seconds
      and after.clock.began_at == now
      and after.clock.absent.is_empty()
      and @pauses_from(now)
  }

  // The time starts again just when the action begins a new turn. Only playing makes up for a miss.
  claim if old @session is some(before) and @session is some(after) {
    if is_play(before.game, name, action) {
      is_new_turn = action is not :undo and after.game.moves_left == moves_per_turn
      after.clock.runs_from(if is_new_turn { now } else { before.clock.began_at }, before.clock)
        and after.clock.absent == before.clock.absent.filter(each => each != name)
        and @pauses_from(now)
    } else {
      after.clock == before.clock and @bot_to_play() == (old self).bot_to_play()
    }
  }

  // No action in a game touches a computer player's plan.
  claim if old @session is not none { @seats.has_same_plans(old @seats) }

  match action {
    :add_bot(level) => @add_bot(level)
    :drop_bot(bot_name) => @drop_bot(bot_name)
    :start(seconds) => @start(name, seconds, now, edit rng)
    :look => @seats.tell(name, wording.overview(under_way(@session).game))
    :hand => @seats.tell(name, wording.hand(under_way(@session).game, name))
    :fit(card) => @seats.tell(name, wording.comparison(under_way(@session).game, card))
    :move(move) => under_way(edit @session).move(edit @seats, name, move, now)
    :undo => under_way(edit @session).undo(edit @seats, name, now)
    :claim_card(card) => {
      under_way(edit @session).claim_card(edit @seats, name, card, now)
      if @game()?.winner() is not none { @session = none }
    }
    :done => under_way(edit @session).end_turn(edit @seats, name, now)
  } catch e {
    @seats.tell(name, match e {
      Refusal(refusal) => wording.room_refusal(refusal)
      Foul(foul) => wording.foul(foul)
      BadMove(bad_move) => wording.bad_move(bad_move)
    })
  }
}

fn under_way(playing: Session?) -> edit Session fails Refusal { playing else fail Refusal.no_game }

fn Room.start(
  edit self,
  name: Str,
  seconds: TurnSeconds,
  now: MonotonicTime,
  edit rng: random.Rng,
) {
  if @session is not none { fail Refusal.game_under_way }
  @session = session.start(edit @seats, name, seconds, now, edit rng)
}

// The action is a move, an undo, a claim or a pass that the rules allow.
spec fn is_play(playing: Game, name: Str, action: Action) -> Bool {
  playing.current().name == name and match action {
    :move(move) => playing.moves_left > 0 and playing.clay.allows(move)
    :undo => playing.moves_left < moves_per_turn and playing.current().undos_left > 0
    :claim_card(card) => playing.current().hand.has(card)
      and game.can_be_laid_close(playing.clay, card, playing.allowance)
    :done => true
    :add_bot(_) | :drop_bot(_) | :start(_) | :look | :hand | :fit(_) => false
  }
}

spec fn is_after_play(after: Game, before: Game, action: Action) -> Bool {
  match action {
    :move(move) => after.is_after_move(before, move)
    :undo => after.is_after_undo(before)
    :claim_card(card) => after.is_after_claim(before, card)
    :done => after.is_after_pass(before)
    :add_bot(_) | :drop_bot(_) | :start(_) | :look | :hand | :fit(_) => false
  }
}

pub fn Room.standing(self, name: Str) -> Standing {
  playing = @session else return :between_games
  if playing.game.current().name != name { return :waiting }
  :to_play(playing.clock.began_at, @is_timed())
}

pub fn Room.has_output(self, name: Str) -> Bool { @seats.outbox_of(name).text != "" }

pub fn Room.take_output(edit self, name: Str) -> Outbox {
  claim identical(@session, old @session)
  claim @bot_to_play() == (old self).bot_to_play()

  replace(edit @seats.outbox_of(name), Outbox {})
}
