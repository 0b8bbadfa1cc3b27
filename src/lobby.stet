// The rooms, which all connections share. A change runs on a draft, so if it fails or panics, the
// room stays as it was and the other connections carry on.
import random
import rate_limit { Bucket }
import shared_state { KeyQueue, SharedState, Table, Tx, Visitor }
import tasks
import ./command { Action }
import ./outbox { Outbox }
import ./room { Refusal, Room, Standing }
import ./running_time

const room_changed = tasks.Notify.new()
const line_moved = tasks.Notify.new()

// A newcomer, whether a person or a computer player, makes at most 150 bytes of news by coming and
// going. So this keeps that well under 10 KB a second. A game's news needs no limit, since it stops
// at each person's turn.
const newcomer_limit = rate_limit.BucketLimit { n: 40, per: 1s, burst: 40 }

// A room that's too busy for a newcomer is ready for one after this long.
pub const newcomer_gap = newcomer_limit.per / newcomer_limit.n

pub shared port Lobby = SharedState<Rooms>

// A room lasts only while someone is in it, so the limit on connections also limits these.
pub type Rooms {
  pub readonly by_name: Table<Text, Room> = Table(),
  member_ids: Table<(Text, Text), Int> = Table(),  // by the names of the room and the member
  last_id: Int = 0,

  // What's left to send to each member whom the clock has put out, until their connection ends.
  // That can take a while, and by then someone else may have their name, so this goes by id.
  dismissed: Table<Int, Text> = Table(),

  // By the room's name, how many more newcomers it may take in, and who is waiting to join it.
  newcomers: Table<Text, Bucket> = Table(),
  lines: Table<Text, KeyQueue<Int>> = Table(),
}

fn Rooms.visit_tables(edit self, edit visitor: Visitor) {
  @by_name.visit(edit visitor)
  @member_ids.visit(edit visitor)
  @dismissed.visit(edit visitor)
  @newcomers.visit(edit visitor)
  @lines.visit_with_rows(edit visitor, KeyQueue.visit)
}

pub fn new() -> SharedState<Rooms> { shared_state.new(Rooms {}, Rooms.visit_tables) }

// A place in the line to join a room. Only the first in line tries to, so that nobody is passed
// over and a long line costs no more than a short one.
pub unique type Place { id: Int, room_name: Text } cleanup leave_line(id, room_name)

pub fn line_up(room_name: Str) -> Place {
  id = shared_state.change(Lobby, (rooms, _) => {
    rooms.last_id += 1
    rooms.lines.get_or_insert(room_name, KeyQueue()).push_back(rooms.last_id)
    rooms.last_id
  })

  Place { id, room_name }
}

fn leave_line(id: Int, room_name: Str) {
  shared_state.change(Lobby, (rooms, tx) => {
    edit line = rooms.lines.at_to_edit(room_name)
    line.remove(id)
    first = line.first() else return rooms.lines.remove(room_name)
    tx.wake_all(line_moved.derive(first))
  })
}

pub fn Place.is_first(self) -> Bool {
  shared_state.read(Lobby, rooms => rooms.lines.at(@room_name).first() == @id)
}

// This is woken when the place becomes the first.
pub fn Place.news(self) -> tasks.Notify { line_moved.derive(@id) }

// If this fails, so does the change that seated the newcomer, and nobody hears of them.
fn Rooms.count_newcomer(edit self, room_name: Str, now: MonotonicTime) {
  edit bucket = @newcomers.get_or_insert(room_name, Bucket.full(newcomer_limit, now))
  if bucket.try_take(newcomer_limit, now) is not :allowed { fail Refusal.too_busy }
}

// A place in a room. However its connection ends, even in a panic, the cleanup gives it up.
pub unique type Member { id: Int, room_name: Text, pub readonly name: Text }
  cleanup leave(id, room_name, name)

pub fn join(room_name: Str, name: Str) -> Member {
  now = running_time.now()
  id = shared_state.change(Lobby, (rooms, tx) => {
    rooms.by_name.get_or_insert(room_name, room.new()).join(name)
    rooms.count_newcomer(room_name, now)
    rooms.last_id += 1
    rooms.member_ids.put((room_name, name), rooms.last_id)
    tx.wake_all(news_of(room_name))
    rooms.last_id
  })

  Member { id, room_name, name }
}

fn leave(id: Int, room_name: Str, name: Str) {
  now = running_time.now()
  shared_state.change(Lobby, (rooms, tx) => {
    if rooms.dismissed.has(id) { return rooms.dismissed.remove(id) }
    rooms.unseat(room_name, name, now)
    tx.wake_all(news_of(room_name))
  })
}

fn Rooms.unseat(edit self, room_name: Str, name: Str, now: MonotonicTime) {
  @member_ids.remove((room_name, name))
  edit left = @by_name.at_to_edit(room_name)
  left.leave(name, now)
  if left.is_empty() {
    @by_name.remove(room_name)
    @newcomers.remove(room_name)
  }
}

// Fails if the room is too busy for a computer player. Any other refusal is in the member's output.
pub fn Member.act(self, action: Action) {
  now = running_time.now()
  shared_state.change(Lobby, (rooms, tx) => {
    // What comes too late is refused, even if this room's alarm hasn't rung yet.
    rooms.run_clock(edit tx, @room_name, now)
    if rooms.dismissed.has(@id) { return }

    var rng = fresh_rng()
    edit acted_in = rooms.by_name.at_to_edit(@room_name)
    seats_taken = acted_in.seats_taken()
    acted_in.act(@name, action, now, edit rng)
    if acted_in.seats_taken() > seats_taken {
      if rooms.lines.has(@room_name) { fail Refusal.too_busy }  // People come first.
      rooms.count_newcomer(@room_name, now)
    }

    tx.wake_all(@news())
  })
}

fn fresh_rng() -> random.Rng { random.new(Random.bytes(8).load_le64(0)) }

fn news_of(room_name: Str) -> tasks.Notify { room_changed.derive_from_text(room_name) }

// This is woken whenever the member may have output.
pub fn Member.news(self) -> tasks.Notify { news_of(@room_name) }

pub fn Member.standing(self) -> Standing {
  shared_state.read(Lobby, rooms => {
    if rooms.dismissed.has(@id) { return :between_games }
    rooms.by_name.at(@room_name).standing(@name)
  })
}

pub fn Member.has_output(self) -> Bool {
  shared_state.read(
    Lobby,
    rooms => rooms.dismissed.has(@id) or rooms.by_name.at(@room_name).has_output(@name),
  )
}

pub fn Member.take_output(self) -> Outbox {
  shared_state.change(Lobby, (rooms, _) => {
    if rooms.dismissed.get(@id) is some(text) { return Outbox { text, is_last: true } }
    rooms.by_name.at_to_edit(@room_name).take_output(@name)
  })
}

// Warns a player or ends their turn, if it's time to.
pub fn run_clock(room_name: Str) {
  now = running_time.now()
  shared_state.change(Lobby, (rooms, tx) => rooms.run_clock(edit tx, room_name, now))
}

// Has a computer player act, if one is due to and the clock hasn't ended its turn.
pub fn run_bot(room_name: Str) {
  now = running_time.now()
  shared_state.change(Lobby, (rooms, tx) => {
    rooms.run_clock(edit tx, room_name, now)
    edit played_in = rooms.by_name.get_to_edit(room_name) else return
    var rng = fresh_rng()
    played_in.run_bot(now, edit rng)
    tx.wake_all(news_of(room_name))
  })
}

fn Rooms.run_clock(edit self, edit tx: Tx, room_name: Str, now: MonotonicTime) {
  edit timed = @by_name.get_to_edit(room_name) else return  // Everyone may have just left.
  if timed.run_clock(now) is some(name) {
    @dismissed.put(@member_ids.at((room_name, name)), timed.take_output(name).text)
    @unseat(room_name, name, now)
  }

  tx.wake_all(news_of(room_name))
}
