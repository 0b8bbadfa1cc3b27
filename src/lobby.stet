// The rooms, which all connections share. A change runs on a draft, so if it fails or panics, the
// room stays as it was and the other connections carry on.
import random
import shared_state { SharedState, Table, Visitor }
import tasks
import ./command { Action }
import ./room { Outbox, Room, Standing }

const room_changed = tasks.Notify.new()

pub shared port Lobby = SharedState<Rooms>

// A room lasts only while someone is in it, so the limit on connections also limits these.
pub type Rooms { by_name: Table<Text, Room> = Table() }

fn Rooms.visit_tables(edit self, edit visitor: Visitor) { @by_name.visit(edit visitor) }

pub fn new() -> SharedState<Rooms> { shared_state.new(Rooms {}, Rooms.visit_tables) }

// A place in a room. However its connection ends, even in a panic, the cleanup gives it up.
pub unique type Member { room_name: Text, name: Text } cleanup leave(room_name, name)

pub fn join(room_name: Str, name: Str) -> Member {
  shared_state.change(Lobby, (rooms, tx) => {
    rooms.by_name.get_or_insert(room_name, room.new()).join(name)
    tx.wake_all(news_of(room_name))
  })

  Member { room_name, name }
}

fn leave(room_name: Str, name: Str) {
  shared_state.change(Lobby, (rooms, tx) => {
    edit left = rooms.by_name.at_to_edit(room_name)
    left.leave(name)
    if left.is_empty() { rooms.by_name.remove(room_name) }
    tx.wake_all(news_of(room_name))
  })
}

pub fn Member.act(self, action: Action) {
  shared_state.change(Lobby, (rooms, tx) => {
    var rng = random.new(Random.bytes(8).load_le64(0))
    rooms.by_name.at_to_edit(@room_name).act(@name, action, edit rng)
    tx.wake_all(@news())
  })
}

fn news_of(room_name: Str) -> tasks.Notify { room_changed.derive_from_text(room_name) }

// This is woken whenever the member may have output.
pub fn Member.news(self) -> tasks.Notify { news_of(@room_name) }

pub fn Member.standing(self) -> Standing {
  shared_state.read(Lobby, rooms => rooms.by_name.at(@room_name).standing(@name))
}

pub fn Member.has_output(self) -> Bool {
  shared_state.read(Lobby, rooms => rooms.by_name.at(@room_name).has_output(@name))
}

pub fn Member.take_output(self) -> Outbox {
  shared_state.change(Lobby, (rooms, _) => rooms.by_name.at_to_edit(@room_name).take_output(@name))
}
