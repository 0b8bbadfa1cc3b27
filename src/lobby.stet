// The rooms and their members, which all connections share. A change runs on a draft, so if it
// fails or panics, the room stays as it was and the other connections carry on.
import random
import shared_state { SharedState, Table, Tx, Visitor }
import tasks
import ./command { Action }
import ./newcomers { Newcomers }
import ./outbox { Outbox }
import ./room { Room, Standing }
import ./running_time

const room_changed = tasks.Notify.new()

pub shared port Lobby = SharedState<Rooms>

// A room lasts only while someone is in it, so the limit on connections also limits these.
pub type Rooms {
  pub readonly by_name: Table<Text, Room> = Table(),
  member_ids: Table<(Text, Text), Int> = Table(),  // by the names of the room and the member
  last_member_id: Int = 0,

  // What's left to send to each member whom the clock has put out, until their connection ends.
  // That can take a while, and by then someone else may have their name, so this goes by id.
  dismissed: Table<Int, Text> = Table(),

  pub newcomers: Newcomers = Newcomers(),
}

fn Rooms.visit_tables(edit self, edit visitor: Visitor) {
  @by_name.visit(edit visitor)
  @member_ids.visit(edit visitor)
  @dismissed.visit(edit visitor)
  @newcomers.visit_tables(edit visitor)
}

pub fn new() -> SharedState<Rooms> { shared_state.new(Rooms {}, Rooms.visit_tables) }

// A place in a room. However its connection ends, even in a panic, the cleanup gives it up.
pub unique type Member { id: Int, room_name: Text, pub readonly name: Text }
  cleanup leave(id, room_name, name)

// Fails if the room refuses, or else if it's too busy. newcomers.join_in_turn waits for that to
// pass.
pub fn join(room_name: Str, name: Str) -> Member {
  now = running_time.now()
  id = shared_state.change(Lobby, (rooms, tx) => {
    edit joined = rooms.by_name.get_or_insert(room_name, room.new())
    if joined.would_seat(name) { rooms.newcomers.admit(room_name, now) }
    joined.join(name)
    rooms.last_member_id += 1
    rooms.member_ids.put((room_name, name), rooms.last_member_id)
    tx.wake_all(news_of(room_name))
    rooms.last_member_id
  })

  Member { id, room_name, name }
}

fn leave(id: Int, room_name: Str, name: Str) {
  now = running_time.now()
  shared_state.change(Lobby, (rooms, tx) => {
    if rooms.dismissed.has(id) { return rooms.dismissed.remove(id) }
    rooms.unseat(room_name, name, now)
    tx.wake_all(news_of(room_name))
  })
}

fn Rooms.unseat(edit self, room_name: Str, name: Str, now: MonotonicTime) {
  @member_ids.remove((room_name, name))
  edit left = @by_name.at_to_edit(room_name)
  left.leave(name, now)
  if left.is_empty() {
    @by_name.remove(room_name)
    @newcomers.forget_room(room_name)
  }
}

// Fails if the room is too busy for a computer player. Any other refusal is in the member's output.
pub fn Member.act(self, action: Action) {
  now = running_time.now()
  shared_state.change(Lobby, (rooms, tx) => {
    // What comes too late is refused, even if this room's alarm hasn't rung yet.
    rooms.run_clock(edit tx, @room_name, now)
    if rooms.dismissed.has(@id) { return }

    var rng = fresh_rng()
    edit acted_in = rooms.by_name.at_to_edit(@room_name)
    if action is :add_bot(_) and acted_in.would_seat_a_bot() {
      rooms.newcomers.admit_bot(@room_name, now)
    }

    acted_in.act(@name, action, now, edit rng)
    tx.wake_all(@news())
  })
}

fn fresh_rng() -> random.Rng { random.new(Random.bytes(8).load_le64(0)) }

fn news_of(room_name: Str) -> tasks.Notify { room_changed.derive_from_text(room_name) }

// This is woken whenever the member may have output.
pub fn Member.news(self) -> tasks.Notify { news_of(@room_name) }

pub fn Member.standing(self) -> Standing {
  shared_state.read(Lobby, rooms => {
    if rooms.dismissed.has(@id) { return :between_games }
    rooms.by_name.at(@room_name).standing(@name)
  })
}

pub fn Member.has_output(self) -> Bool {
  shared_state.read(
    Lobby,
    rooms => rooms.dismissed.has(@id) or rooms.by_name.at(@room_name).has_output(@name),
  )
}

pub fn Member.take_output(self) -> Outbox {
  shared_state.change(Lobby, (rooms, _) => {
    if rooms.dismissed.get(@id) is some(text) { return Outbox { text, is_last: true } }
    rooms.by_name.at_to_edit(@room_name).take_output(@name)
  })
}

// Warns a player or ends their turn, if it's time to.
pub fn run_clock(room_name: Str) {
  now = running_time.now()
  shared_state.change(Lobby, (rooms, tx) => rooms.run_clock(edit tx, room_name, now))
}

// Has a computer player act, if one is due to and the clock hasn't ended its turn.
pub fn run_bot(room_name: Str) {
  now = running_time.now()
  shared_state.change(Lobby, (rooms, tx) => {
    rooms.run_clock(edit tx, room_name, now)
    edit played_in = rooms.by_name.get_to_edit(room_name) else return
    var rng = fresh_rng()
    played_in.run_bot(now, edit rng)
    tx.wake_all(news_of(room_name))
  })
}

fn Rooms.run_clock(edit self, edit tx: Tx, room_name: Str, now: MonotonicTime) {
  edit timed = @by_name.get_to_edit(room_name) else return  // Everyone may have just left.
  if timed.run_clock(now) is some(name) {
    @dismissed.put(@member_ids.at((room_name, name)), timed.take_output(name).text)
    @unseat(room_name, name, now)
  }

  tx.wake_all(news_of(room_name))
}
