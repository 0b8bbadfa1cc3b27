// The people and computer players in a room, and how news reaches them.
part proofs/seats

import ./bot { Bot, Level }
import ./game { Game, max_players }
import ./outbox { Outbox }
import ./route
import ./wording

pub type Occupant = person(Outbox) | computer(Bot)
pub data Seat { name: Text, occupant: Occupant }

pub fn Seat.is_person(self) -> Bool { @occupant is :person(_) }

// A person has none.
fn Seat.number(self) -> Int? {
  if @occupant is :computer(player) { player.number } else { none }
}

// A computer player needs no news, since it looks at the game when it's due to play.
fn Seat.tell(edit self, text: Str) {
  if edit @occupant is :person(unread) { unread.add(text) }
}

pub type Seats { pub readonly taken: List<Seat> = [] }  // in the order that they came

pub fn new() -> Seats { Seats {} }

pub fn Seats.names(self) -> List<Text> { @taken.map(seat => seat.name) }

pub fn Seats.has(self, name: Str) -> Bool { @taken.any(seat => seat.name == name) }

pub fn Seats.people(self) -> Int { @taken.count(seat => seat.is_person()) }

pub fn Seats.is_empty(self) -> Bool { @taken.is_empty() }

pub fn Seats.is_full(self) -> Bool { @taken.size >= max_players }

// Returns none unless a computer player has that name.
pub fn Seats.bot_named(self, name: Str) -> edit Bot? {
  at = try @taken.find_where(seat => seat.name == name)
  if edit @taken[at].occupant is :computer(player) { player } else { none }
}

pub fn Seats.replace_bot(edit self, name: Str, take player: Bot) {
  claim every other: Text {
    other == name or @plan_of(other) == (old self).plan_of(other)
  }

  at = @seat_of(name)
  @taken[at].occupant = :computer(player)
}

pub spec fn Seats.plan_of(self, name: Str) -> route.Route? { @bot_named(name)?.plan }

pub spec fn Seats.has_same_plans(self, before: Seats) -> Bool {
  opaque
  every name: Text { @plan_of(name) == before.plan_of(name) }
}

pub fn Seats.outbox_of(self, name: Str) -> edit Outbox {
  if edit @taken[@seat_of(name)].occupant is :person(unread) { return unread }
  panic("only people read")
}

fn Seats.seat_of(self, name: Str) -> Int {
  @taken.find_where(seat => seat.name == name) else panic("only those who joined use a room")
}

pub fn Seats.add_person(edit self, name: Str) {
  @make_way()
  @add(Seat { name, occupant: :person(Outbox {}) })
  if @taken.size == 1 { @tell(name, wording.bot_hint) }
}

// If the room is full, the computer player with the highest number leaves.
fn Seats.make_way(edit self) {
  claim @has_made_way(old self)

  if not @is_full() { return }
  @remove_at(@taken.find_max_by(seat => seat.number() else 0) else panic("the room is full"))
}

pub fn Seats.add_bot(edit self, level: Level) {
  added = bot.new(level, free_number(@taken))
  @add(Seat { name: added.name(), occupant: :computer(added) })
}

// The lowest that no computer player has.
fn free_number(seats: [Seat]) -> Int {
  claim result >= 1 and not seats.any(seat => seat.number() == result)
  claim every lower in 1..result { seats.any(seat => seat.number() == lower) }

  var number = 1
  while seats.any(seat => seat.number() == number) { number += 1 }
  number
}

fn Seats.add(edit self, take newcomer: Seat) {
  claim @has_added(old self, old newcomer)

  name = copy newcomer.name
  @taken.push(newcomer)
  @tell_everyone(wording.joined(name, @names()))
}

// The computer players go with the last person.
pub fn Seats.remove(edit self, name: Str) {
  claim @has_removed(old self, name)

  @remove_at(@seat_of(name))
  if @people() == 0 { @taken.clear() }
}

fn Seats.remove_at(edit self, at: Int) {
  leaver = @taken.remove(at)
  @tell_everyone(wording.left(leaver.name))
}

pub fn Seats.tell(edit self, name: Str, text: Str) {
  claim @has_told_one(old self, name, text) and @has_same_plans(old self)

  at = @seat_of(name)
  @taken[at].tell(text)
}

pub fn Seats.tell_everyone(edit self, text: Str) {
  claim @has_told_all(old self, text) and @has_same_plans(old self)

  for edit seat in @taken { seat.tell(text) }
}

// Readies everyone for a new game. The first player isn't shown their cards until they're prompted.
pub fn Seats.deal_in(edit self, playing: Game) {
  claim @has_dealt_in(old self, playing)

  for edit seat in @taken {
    match edit seat.occupant {
      :person(unread) => {
        if seat.name != playing.current().name { unread.add(wording.hand(playing, seat.name)) }
      }
      :computer(player) => player.forget_plan()
    }
  }
}

// Asks the player whose turn it is to play. A person is told how their cards stand and what they
// can do, and a computer player begins its pause.
pub fn Seats.prompt(edit self, playing: Game, now: MonotonicTime) {
  claim @has_prompted(old self, playing, now) and @has_same_plans(old self)

  name = playing.current().name
  if edit @bot_named(name) is some(player) { return player.begin_pause(now) }
  @tell(name, wording.prompt(playing))
}
