// The people and computer players in one room, their game, and what each of them is told.
part secrecy, proofs/telling

import random
import ./bot { Bot, Level }
import ./cards { Card }
import ./command { Action }
import ./game { Foul, Game, max_players, moves_per_turn }
import ./lump { BadMove, Move }
import ./route
import ./turn_clock { TurnClock, TurnSeconds }
import ./wording

// Someone who falls this far behind in reading is disconnected.
pub const max_outbox_size = 64 << 10
const farewell = "You fell too far behind. Goodbye.\n"

// What someone has yet to be sent. If `is_last` is set, their connection ends after that.
pub data Outbox { text: Text = "", is_last: Bool = false }

type Occupant = person(Outbox) | computer(Bot)
data Seat { name: Text, occupant: Occupant }

fn Seat.is_person(self) -> Bool { @occupant is :person(_) }

fn Seat.bot(self) -> edit Bot? {
  if edit @occupant is :computer(seated) { seated } else { none }
}

// A person has none.
fn Seat.number(self) -> Int? { @bot()?.number }

// A computer player needs no news, since it looks at the game when it's due to play.
fn Seat.tell(edit self, text: Str) {
  if edit @occupant is :person(outbox) { outbox.add(text) }
}

// While there's a game, its players are just those who have seats.
pub type Room {
  seats: List<Seat> = [],
  playing: Game? = none,
  clock: TurnClock = turn_clock.new(turn_clock.usual_seconds),  // Each game gets a new one.
}

pub type Refusal = name_taken | room_full | game_under_way | no_such_bot | no_game | too_busy

// In a game, it's either this person's turn or they're waiting for someone else. The time tells one
// of their turns from the next.
pub type Standing = between_games | to_play(since: MonotonicTime, is_timed: Bool) | waiting

pub fn new() -> Room { Room {} }

pub fn Room.is_empty(self) -> Bool { @seats.is_empty() }

pub fn Room.seats_taken(self) -> Int { @seats.size }

fn Room.people(self) -> Int { @seats.count(seat => seat.is_person()) }

pub fn Room.join(edit self, name: Str) {
  claim identical(@playing, old @playing) and @clock == old @clock

  // Computer players never keep a person out between games, and a refused join removes nobody.
  claim succeeds
    == (old @playing is none
      and (old @seats).count(seat => seat.is_person()) < max_players
      and every seat in old @seats { seat.name != name })
  claim if fails { identical(self, old self) }

  // No person loses their seat to make way.
  claim if succeeds { @people() == (old self).people() + 1 }

  if @seats.any(seat => seat.name == name) { fail Refusal.name_taken }
  if @people() >= max_players { fail Refusal.room_full }
  if @playing is not none { fail Refusal.game_under_way }
  @make_way()
  @seat(Seat { name, occupant: :person(Outbox {}) })
  if @seats.size == 1 { @tell(name, wording.bot_hint) }
}

// If the room is full, the computer player with the highest number leaves.
fn Room.make_way(edit self) {
  if @seats.size < max_players { return }
  @unseat(@seats.find_max_by(seat => seat.number() else 0) else panic("the room is full"))
}

fn Room.add_bot(edit self, level: Level) {
  if @playing is not none { fail Refusal.game_under_way }
  if @seats.size >= max_players { fail Refusal.room_full }

  added = bot.new(level, free_number(@seats))
  @seat(Seat { name: added.name(), occupant: :computer(added) })
}

// The lowest that no computer player has.
fn free_number(seats: [Seat]) -> Int {
  claim result >= 1 and not seats.any(seat => seat.number() == result)
  claim every lower in 1..result { seats.any(seat => seat.number() == lower) }

  var number = 1
  while seats.any(seat => seat.number() == number) { number += 1 }
  number
}

fn Room.drop_bot(edit self, name: Str) {
  if @playing is not none { fail Refusal.game_under_way }
  at = @seats.find_where(seat => seat.name == name and not seat.is_person())
    else fail Refusal.no_such_bot
  @unseat(at)
}

fn Room.seat(edit self, take newcomer: Seat) {
  name = copy newcomer.name
  @seats.push(newcomer)
  @tell_everyone(wording.joined(name, @names()))
}

fn Room.unseat(edit self, at: Int) {
  leaver = @seats.remove(at)
  @tell_everyone("{leaver.name} left.\n")
}

pub fn Room.leave(edit self, name: Str, now: MonotonicTime) {
  // The game goes on for as long as a person is left, with the same clay and everyone else's cards.
  claim (@playing is none) == (old @playing is none or @seats.is_empty())

  // The room is emptied just when the leaver was its last person.
  claim (old @seats).find_where(seat => seat.name == name) is some(at)
    and @seats.is_empty() == every i, seat in old @seats { i == at or not seat.is_person() }
  claim if old @playing is some(before) and @playing is some(after) {
    identical(after.clay, before.clay)
      and after.allowance == before.allowance
      and before.players.find_where(player => player.name == name) is some(at)
      and after.players == before.players.without(at)
      // If it was the leaver's turn, the next player gets a whole one.
      and if at == before.turn {
        after.current() == before.players[(at + 1) % before.players.size]
          and after.moves_left == moves_per_turn
          and not after.has_moved
      }
  }

  // Nobody else's turn is cut short.
  claim if old @playing is some(before)
      and @playing is some(after)
      and before.current().name != name {
    after.current() == before.current()
      and after.moves_left == before.moves_left
      and identical(after.moves_made, before.moves_made)
      and after.has_moved == before.has_moved
  }

  // The time starts again just if it was the leaver's turn.
  claim if old @playing is some(before) and @playing is not none {
    @clock.absent == old @clock.absent
      and @clock.runs_from(
        if before.current().name == name { now } else { old @clock.began_at },
        old @clock,
      )
  }

  @unseat(@seat_of(name))
  if @people() == 0 {
    @seats.clear()
    @playing = none
  }

  edit playing = @playing else return
  was_their_turn = playing.current().name == name
  playing.remove(name)
  if was_their_turn { @begin_turn(now) }
}

// Carries out an action, or tells just that player why it's refused.
pub fn Room.act(edit self, name: Str, action: Action, now: MonotonicTime, edit rng: random.Rng) {
  // An action that isn't allowed, or that only asks something, leaves the game untouched.
  claim if old @playing is some(before) and not is_play(before, name, action) {
    identical(@playing, old @playing)
  }

  // Any other is carried out, and nothing more happens.
  claim if old @playing is some(before)
      and @playing is some(after)
      and is_play(before, name, action) {
    is_after_play(after, before, action)
  }

  // A game ends just when a claim gives someone enough cards to win.
  claim if old @playing is some(before) and before.winner() is none {
    (@playing is none)
      == (action is :claim_card(_)
        and is_play(before, name, action)
        and before.current().claimed.size + 1 >= game.cards_to_win)
  }

  claim if @playing is some(after) and (old @playing)?.winner() is none { after.winner() is none }

  // A game's first turn is timed from its start, and nobody has missed one.
  claim if old @playing is none and @playing is not none {
    action is :start(seconds)
      and @clock.seconds == seconds
      and @clock.began_at == now
      and @pauses_from(now)
      and @clock.absent.is_empty()
  }

  // The time starts again just when the action begins a new turn. Only playing makes up for a miss.
  claim if old @playing is some(before) and @playing is some(after) {
    if is_play(before, name, action) {
      is_new_turn = action is not :undo and after.moves_left == moves_per_turn
      @clock.runs_from(if is_new_turn { now } else { old @clock.began_at }, old @clock)
        and @pauses_from(now)
        and @clock.absent == (old @clock.absent).filter(each => each != name)
    } else {
      @clock == old @clock and @bot_to_play() == (old self).bot_to_play()
    }
  }

  match action {
    :add_bot(level) => @add_bot(level)
    :drop_bot(bot_name) => @drop_bot(bot_name)
    :start(seconds) => @start(name, seconds, now, edit rng)
    :look => @tell(name, wording.overview(@game()))
    :hand => @tell(name, wording.hand(@game(), name))
    :fit(card) => @tell(name, wording.comparison(@game(), card))
    :move(move) => @move(name, move, now)
    :undo => @undo(name, now)
    :claim_card(card) => @claim_card(name, card, now)
    :done => @end_turn(name, now)
  } catch e {
    @tell(name, match e {
      Refusal(refusal) => wording.room_refusal(refusal)
      Foul(foul) => wording.foul(foul)
      BadMove(bad_move) => wording.bad_move(bad_move)
    })
  }
}

// The action is a move, an undo, a claim or a pass that the rules allow.
spec fn is_play(playing: Game, name: Str, action: Action) -> Bool {
  playing.current().name == name and match action {
    :move(move) => playing.moves_left > 0 and playing.clay.allows(move)
    :undo => playing.moves_left < moves_per_turn and playing.current().undos_left > 0
    :claim_card(card) => playing.current().hand.has(card)
      and game.can_be_laid_close(playing.clay, card, playing.allowance)
    :done => true
    :add_bot(_) | :drop_bot(_) | :start(_) | :look | :hand | :fit(_) => false
  }
}

spec fn is_after_play(after: Game, before: Game, action: Action) -> Bool {
  match action {
    :move(move) => after.is_after_move(before, move)
    :undo => after.is_after_undo(before)
    :claim_card(card) => after.is_after_claim(before, card)
    :done => after.is_after_pass(before)
    :add_bot(_) | :drop_bot(_) | :start(_) | :look | :hand | :fit(_) => false
  }
}

// A game with one person has no clock.
pub fn Room.is_timed(self) -> Bool { @playing is not none and @people() > 1 }

// Two or more people are playing, and the turn has had all of its time.
spec fn Room.is_overdue(self, now: MonotonicTime) -> Bool {
  @playing is not none
    and @seats.count(seat => seat.is_person()) >= 2
    and now >= @clock.began_at + @clock.seconds * 1s
}

// When run_clock will next have something to do, if nobody does anything first.
pub fn Room.clock_alarm(self) -> MonotonicTime? {
  // No turn can outlast its time without an alarm.
  claim every now: MonotonicTime {
    if @is_overdue(now) { result is some(alarm) and alarm <= now }
  }

  if @is_timed() { @clock.next_alarm() } else { none }
}

// The same for run_bot.
pub fn Room.bot_alarm(self) -> MonotonicTime? {
  // Nor can a computer player's pause.
  claim if @bot_to_play() is some(player) {
    result is some(alarm) and alarm <= player.paused_at + bot.pause
  }

  @bot_to_play()?.due_at()
}

// The computer player whose turn it is, if it's one's.
fn Room.bot_to_play(self) -> read Bot? {
  playing = try @playing
  @seats.first_where(seat => seat.name == playing.current().name)?.bot()
}

// If it's a computer player's turn, its pause is timed from that moment.
spec fn Room.pauses_from(self, moment: MonotonicTime) -> Bool {
  if @bot_to_play() is some(player) { player.paused_at == moment }
}

spec fn Room.plan_of(self, name: Str) -> route.Route? {
  @seats.first_where(seat => seat.name == name)?.bot()?.plan
}

// It's a computer player's turn, and it has paused for long enough.
spec fn Room.is_bot_due(self, now: MonotonicTime) -> Bool {
  @playing is some(playing)
    and @seats.find_where(seat => seat.name == playing.current().name) is some(at)
    and @seats[at].occupant is :computer(player)
    and now >= player.paused_at + bot.pause
}

// If it's a computer player's turn and it has paused for long enough, it acts as a person would.
pub fn Room.run_bot(edit self, now: MonotonicTime, edit rng: random.Rng) {
  // It never acts in a person's turn, or before its pause is over.
  claim if not (old self).is_bot_due(now) { identical(self, old self) }

  // Otherwise it makes a move, a claim or a pass that the rules allow, and so the game goes on.
  claim if (old self).is_bot_due(now) and old @playing is some(before) and @playing is some(after) {
    @pauses_from(now) and any action: Action {
      action is not :undo
        and is_play(before, before.current().name, action)
        and is_after_play(after, before, action)
    }
  }

  // Its plan tells of its cards, so it's never handed to another player.
  claim every other: Text {
    if old @playing is some(before) and before.current().name != other {
      @plan_of(other) == (old self).plan_of(other)
    }
  }

  (name, action) = @let_bot_choose(now, rng.below(Int.max_value())) else return
  @act(name, action, now, edit rng)
}

// Returns the name of the computer player that's due to play, and what it does.
fn Room.let_bot_choose(edit self, now: MonotonicTime, seed: Int) -> (Text, Action)? {
  claim (result is not none) == (old self).is_bot_due(now)
  claim if result is some((name, action)) and @playing is some(playing) {
    is_play(playing, name, action)
      and action is not :undo
      // It claims whenever it can.
      and every card in playing.current().hand {
        if game.can_be_laid_close(playing.clay, card, playing.allowance) {
          action is :claim_card(_)
        }
      }
  }

  playing = try @playing
  name = playing.current().name
  edit seat = @seats.first_where(seat => seat.name == name) else return none
  edit player = seat.bot() else return none
  if now < player.due_at() { return none }
  (name, player.choose(bot.view_of(playing), seed))
}

// Warns the player whose turn it is, or ends their turn, if it's time to. Returns their name if
// they've now missed two in a row. They've been told so, and the caller has to make them leave.
pub fn Room.run_clock(edit self, now: MonotonicTime) -> Text? {
  // A turn that has time left goes on as it was, and so does a lone player's.
  claim if not (old self).is_overdue(now) {
    identical(@playing, old @playing)
      and @clock.runs_from(old @clock.began_at, old @clock)
      and @clock.absent == old @clock.absent
      and result is none
  }

  // Any other ends as a pass would end it. However late this call is, the next one is whole.
  claim if (old self).is_overdue(now) and old @playing is some(before) {
    name = before.current().name
    is_missed = not before.has_moved and (old self).bot_to_play() is none
    @playing is some(after)
      and after.is_after_pass(before)
      and @clock.runs_from(now, old @clock)
      and @clock.absent == (if is_missed { old @clock.absent + [name] } else { old @clock.absent })
      and (result is not none) == (is_missed and (old @clock.absent).has(name))
      and (result is none or result == name)
  }

  if not @is_timed() or now < @clock.next_alarm() { return none }

  // A computer player can only be late if the server is overloaded, which mustn't cost it its seat.
  is_person = @bot_to_play() is none
  edit playing = @playing else panic("only a game is timed")
  name = copy playing.current().name
  if now < @clock.ends_at() {
    @clock.note_warning()
    @tell(name, "You have {turn_clock.warning_seconds} seconds left.\n")
    return none
  }

  is_miss = is_person and not playing.has_moved
  is_second_miss = is_miss and @clock.absent.has(name)
  if is_miss { @clock.note_miss(name) }
  playing.end_turn(name) catch _ { panic("it's their turn") }
  @tell_everyone("{name} ran out of time.\n")
  @begin_turn(now)
  if not is_second_miss { return none }
  @tell(name, "You missed two turns in a row. Goodbye.\n")
  name
}

fn Room.game(self) -> edit Game fails Refusal { @playing else fail Refusal.no_game }

fn Room.start(
  edit self,
  name: Str,
  seconds: TurnSeconds,
  now: MonotonicTime,
  edit rng: random.Rng,
) {
  if @playing is not none { fail Refusal.game_under_way }
  @playing = game.deal(@names(), edit rng)
  @clock = turn_clock.new(seconds)
  @tell_everyone(wording.started(@game(), name))
  if @is_timed() { @tell_everyone(wording.turn_length(seconds)) }
  deal_in(edit @seats, @playing else panic("the game was just dealt"))
  @begin_turn(now)
}

// People are shown their cards, apart from the first player, who sees them when they're prompted.
fn deal_in(edit seats: List<Seat>, playing: Game) {
  claim are_dealt_in(seats, old seats, playing)

  for edit seat in seats {
    match edit seat.occupant {
      :person(outbox) => {
        if seat.name != playing.current().name { outbox.add(wording.hand(playing, seat.name)) }
      }
      :computer(player) => player.forget_plan()
    }
  }
}

fn Room.move(edit self, name: Str, move: Move, now: MonotonicTime) {
  @game().move(name, move)
  @clock.note_play(name)
  @tell_everyone(wording.moved(@game(), name, move))
  if @game().moves_left == moves_per_turn { @begin_turn(now) } else { @prompt(now) }
}

fn Room.undo(edit self, name: Str, now: MonotonicTime) {
  undone = @game().undo(name)
  @clock.note_play(name)
  @tell_everyone(wording.took_back(@game(), name, undone.move))
  @prompt(now)
}

fn Room.claim_card(edit self, name: Str, card: Card, now: MonotonicTime) {
  @game().claim_card(name, card)
  @clock.note_play(name)
  @tell_everyone(wording.claimed(@game(), name, card))
  winner = @game().winner() else return @begin_turn(now)
  @tell_everyone(wording.won(winner))
  @playing = none
}

fn Room.end_turn(edit self, name: Str, now: MonotonicTime) {
  @game().end_turn(name)
  @clock.note_play(name)
  @begin_turn(now)
}

fn Room.begin_turn(edit self, now: MonotonicTime) {
  @clock.begin_turn(now)
  @tell_everyone(wording.whose_turn(@playing else panic("only a game has turns")))
  @prompt(now)
}

// Asks the player whose turn it is to play. A person is told how their cards stand and what they
// can do, and a computer player begins its pause.
fn Room.prompt(edit self, now: MonotonicTime) {
  playing = @playing else panic("only a game has turns")
  name = playing.current().name
  at = @seat_of(name)
  match edit @seats[at].occupant {
    :person(outbox) => outbox.add(wording.hand(playing, name) + wording.choices(playing))
    :computer(player) => player.begin_pause(now)
  }
}

pub fn Room.standing(self, name: Str) -> Standing {
  playing = @playing else return :between_games
  if playing.current().name == name { :to_play(@clock.began_at, @is_timed()) } else { :waiting }
}

pub fn Room.has_output(self, name: Str) -> Bool { @outbox_of(name).text != "" }

pub fn Room.take_output(edit self, name: Str) -> Outbox {
  claim identical(@playing, old @playing) and @clock == old @clock
  claim @bot_to_play() == (old self).bot_to_play()

  replace(edit @outbox_of(name), Outbox {})
}

fn Room.outbox_of(self, name: Str) -> edit Outbox {
  if edit @seats[@seat_of(name)].occupant is :person(outbox) { return outbox }
  panic("only people read")
}

fn Room.names(self) -> List<Text> { @seats.map(seat => seat.name) }

fn Room.seat_of(self, name: Str) -> Int {
  @seats.find_where(seat => seat.name == name) else panic("only those who joined use a room")
}

fn Room.tell(edit self, name: Str, text: Str) {
  claim one_is_told(@seats, old @seats, name, text)
  claim identical(@playing, old @playing) and @clock == old @clock

  at = @seat_of(name)
  @seats[at].tell(text)
}

fn Room.tell_everyone(edit self, text: Str) {
  claim all_are_told(@seats, old @seats, text)
  claim identical(@playing, old @playing) and @clock == old @clock

  for edit seat in @seats { seat.tell(text) }
}

fn Outbox.add(edit self, text: Str) {
  if @is_last { return }
  @is_last = @text.size + text.size > max_outbox_size
  @text.add(if @is_last { farewell } else { text })
}
