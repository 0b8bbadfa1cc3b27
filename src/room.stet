// The people in one room, and what each of them is told.
import ./game { max_players }
import ./wording

// Someone who falls this far behind in reading is disconnected.
pub const max_outbox_size = 64 << 10

// What someone has yet to be sent. If `is_last` is set, their connection ends after that.
pub data Outbox { text: Text = "", is_last: Bool = false }

data Seat { name: Text, outbox: Outbox = Outbox {} }

pub type Room { seats: List<Seat> = [] }

pub type JoinRefusal = name_taken | room_full

pub fn new() -> Room { Room {} }

pub fn Room.is_empty(self) -> Bool { @seats.is_empty() }

pub fn Room.join(edit self, name: Str) {
  if @seats.any(seat => seat.name == name) { fail JoinRefusal.name_taken }
  if @seats.size >= max_players { fail JoinRefusal.room_full }
  @seats.push(Seat { name })
  @tell_everyone(wording.joined(name, @names()))
}

pub fn Room.leave(edit self, name: Str) {
  _ = @seats.remove(@seat_of(name))
  @tell_everyone("{name} left.\n")
}

pub fn Room.has_output(self, name: Str) -> Bool { @seats[@seat_of(name)].outbox.text != "" }

pub fn Room.take_output(edit self, name: Str) -> Outbox {
  at = @seat_of(name)
  replace(edit @seats[at].outbox, Outbox {})
}

fn Room.names(self) -> List<Text> { @seats.map(seat => seat.name) }

fn Room.seat_of(self, name: Str) -> Int {
  @seats.find_where(seat => seat.name == name) else panic("only those who joined use a room")
}

fn Room.tell_everyone(edit self, text: Str) {
  for edit seat in @seats { seat.outbox.add(text) }
}

fn Outbox.add(edit self, text: Str) {
  if @is_last { return }
  @is_last = @text.size + text.size > max_outbox_size
  @text.add(if @is_last { "You fell too far behind. Goodbye.\n" } else { text })
}
