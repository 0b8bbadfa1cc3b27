// The rooms, which all connections share. A change runs on a draft, so if it fails or panics, the
// room stays as it was and the other connections carry on.
import random
import shared_state { SharedState, Table, Tx, Visitor }
import tasks
import ./command { Action }
import ./room { Outbox, Room, Standing }
import ./turn_clock

const room_changed = tasks.Notify.new()

// Finding the next alarm looks at every room, so alarms that are close together share one search.
const shortest_sleep = 50ms

// No alarm rings sooner than this after it's set, so keep_time never has to be woken for a new one.
const longest_sleep = Duration.from_seconds(turn_clock.least_seconds)

pub shared port Lobby = SharedState<Rooms>

// A room lasts only while someone is in it, so the limit on connections also limits these.
pub type Rooms { by_name: Table<Text, Room> = Table() }

fn Rooms.visit_tables(edit self, edit visitor: Visitor) { @by_name.visit(edit visitor) }

pub fn new() -> SharedState<Rooms> { shared_state.new(Rooms {}, Rooms.visit_tables) }

// A place in a room. However its connection ends, even in a panic, the cleanup gives it up.
pub unique type Member { room_name: Text, name: Text } cleanup leave(room_name, name)

pub fn join(room_name: Str, name: Str) -> Member {
  shared_state.change(Lobby, (rooms, tx) => {
    rooms.by_name.get_or_insert(room_name, room.new()).join(name)
    tx.wake_all(news_of(room_name))
  })

  Member { room_name, name }
}

fn leave(room_name: Str, name: Str) {
  shared_state.change(Lobby, (rooms, tx) => {
    edit left = rooms.by_name.at_to_edit(room_name)
    left.leave(name, Clock.monotonic())
    if left.is_empty() { rooms.by_name.remove(room_name) }
    tx.wake_all(news_of(room_name))
  })
}

pub fn Member.act(self, action: Action) {
  shared_state.change(Lobby, (rooms, tx) => {
    var rng = random.new(Random.bytes(8).load_le64(0))
    now = Clock.monotonic()

    // What's too late is refused, even if keep_time lags.
    rooms.run_clock(edit tx, @room_name, now)
    rooms.by_name.at_to_edit(@room_name).act(@name, action, now, edit rng)
    tx.wake_all(@news())
  })
}

fn news_of(room_name: Str) -> tasks.Notify { room_changed.derive_from_text(room_name) }

// This is woken whenever the member may have output.
pub fn Member.news(self) -> tasks.Notify { news_of(@room_name) }

pub fn Member.standing(self) -> Standing {
  shared_state.read(Lobby, rooms => rooms.by_name.at(@room_name).standing(@name))
}

pub fn Member.has_output(self) -> Bool {
  shared_state.read(Lobby, rooms => rooms.by_name.at(@room_name).has_output(@name))
}

pub fn Member.take_output(self) -> Outbox {
  shared_state.change(Lobby, (rooms, _) => rooms.by_name.at_to_edit(@room_name).take_output(@name))
}

// Runs every room's clock. This has a task of its own, since a player's may be stuck in a write.
pub fn keep_time() {
  while tasks.sleep(time_to_sleep()) is :woke {
    now = Clock.monotonic()
    due = shared_state.read(Lobby, rooms => rooms.due_at(now))
    _ = tasks.map(due, room_name => tasks.isolated(() => ring_alarm(room_name)) catch why {
      Log.line("a room's clock failed: {why}")
    })
  }
}

fn time_to_sleep() -> Duration {
  now = Clock.monotonic()
  shared_state.read(Lobby, rooms => {
    var wake_at = now + longest_sleep
    rooms.by_name.each((_, each) => {
      if each.next_alarm() is some(alarm) { wake_at = min(wake_at, alarm) }
    })

    max(wake_at - now, shortest_sleep)
  })
}

fn Rooms.due_at(self, now: MonotonicTime) -> List<Text> {
  @by_name.keys_where((_, each) => each.next_alarm() is some(alarm) and alarm <= now)
}

fn ring_alarm(room_name: Str) {
  shared_state.change(Lobby, (rooms, tx) => rooms.run_clock(edit tx, room_name, Clock.monotonic()))
}

fn Rooms.run_clock(edit self, edit tx: Tx, room_name: Str, now: MonotonicTime) {
  edit timed = @by_name.get_to_edit(room_name) else return  // Everyone may have just left.
  timed.run_clock(now)
  tx.wake_all(news_of(room_name))
}
