// Limits how fast a room takes in people and computer players, so that nobody can be flooded with
// news of them. A person who comes too soon waits in a queue, and a computer player is refused.
import rate_limit { Bucket }
import shared_state { KeyQueue, Table, Visitor }
import tasks
import server/listener
import ./lobby { Lobby, Member }
import ./wording

// A newcomer makes at most 150 bytes of news by coming and going. So this keeps that well under
// 10 KB a second. A game's news needs no limit, since it stops at each person's turn.
const limit = rate_limit.BucketLimit { n: 40, per: 1s, burst: 40 }

// A room that's too busy for a newcomer is ready for one after this long.
const gap = limit.per / limit.n

const queue_moved = tasks.Notify.new()

pub data TooBusy {}

// By the room's name, how many more newcomers it may take in, and who is waiting to join it.
pub type Newcomers {
  buckets: Table<Text, Bucket> = Table(),
  queues: Table<Text, KeyQueue<Int>> = Table(),
  last_place_id: Int = 0,
}

pub fn Newcomers.new() -> Newcomers { Newcomers {} }

pub fn Newcomers.visit_tables(edit self, edit visitor: Visitor) {
  @buckets.visit(edit visitor)
  @queues.visit_with_rows(edit visitor, KeyQueue.visit)
}

// Counts a newcomer whom the room is about to seat, or fails if it's too busy.
pub fn Newcomers.admit(edit self, room_name: Str, now: MonotonicTime) {
  edit bucket = @buckets.get_or_insert(room_name, Bucket.full(limit, now))
  if bucket.try_take(limit, now) is not :allowed { fail TooBusy {} }
}

// The same for a computer player, which can't go ahead of people who are waiting.
pub fn Newcomers.admit_bot(edit self, room_name: Str, now: MonotonicTime) {
  if @queues.has(room_name) { fail TooBusy {} }
  @admit(room_name, now)
}

// Anyone who is waiting for the room keeps their place, and will make a new one.
pub fn Newcomers.forget_room(edit self, room_name: Str) { @buckets.remove(room_name) }

// Joins a room, after waiting for as long as it's too busy. Only the first in the queue tries to,
// so that nobody is passed over and a long queue costs no more than a short one.
pub fn join_in_turn(edit connection: listener.Connection, room_name: Str, name: Str) -> Member {
  connection.flush()
  place = join_queue(room_name)
  while not place.is_first() {
    if connection.wait_for(news_of(place.id), 1s, () => place.is_first()) is :condition_met {
      break
    }

    if listener.is_draining() { fail listener.EndReason.draining }

    // Only a write shows that a client has gone, and those that have mustn't hold up the rest.
    connection.send(wording.still_waiting)
    connection.flush()
  }

  loop {
    return lobby.join(room_name, name) catch TooBusy(_) {
      if tasks.sleep(gap) is not :woke { fail listener.EndReason.aborted }
      continue
    }
  }
}

// A place in a room's queue. However the wait ends, the cleanup gives it up.
unique type Place { id: Int, room_name: Text } cleanup leave_queue(id, room_name)

fn join_queue(room_name: Str) -> Place {
  id = shared_state.change(Lobby, (rooms, _) => {
    edit newcomers = rooms.newcomers
    newcomers.last_place_id += 1
    newcomers.queues.get_or_insert(room_name, KeyQueue()).push_back(newcomers.last_place_id)
    newcomers.last_place_id
  })

  Place { id, room_name }
}

fn leave_queue(id: Int, room_name: Str) {
  shared_state.change(Lobby, (rooms, tx) => {
    edit queue = rooms.newcomers.queues.at_to_edit(room_name)
    queue.remove(id)
    first = queue.first() else return rooms.newcomers.queues.remove(room_name)
    tx.wake_all(news_of(first))
  })
}

fn Place.is_first(self) -> Bool {
  shared_state.read(Lobby, rooms => rooms.newcomers.queues.at(@room_name).first() == @id)
}

// This is woken when the place becomes the first.
fn news_of(place_id: Int) -> tasks.Notify { queue_moved.derive(place_id) }
