// Runs every room's clock and its computer players on time. That isn't left to a person's task,
// which may be stuck in a write.
import shared_state
import tasks
import ./bot
import ./lobby { Lobby }
import ./room { Room }
import ./running_time

// Finding the next alarm looks at every room, so alarms that are close together share one search.
const shortest_sleep = 50ms

// No alarm rings sooner than this after it's set, so keep_time never has to be woken for a new one.
const longest_sleep = bot.pause

// Each of these has a task of its own, so that none waits for another's backlog. That goes for the
// computer players in timed games too, whose turns could otherwise run out while they waited.
//
// News goes out and commands come in between batches. A computer player thinks for milliseconds.
table Chore    | batch_size: Int {
  clocks       | 64
  timed_bots   | 1
  untimed_bots | 1
}

// This goes on until it's canceled.
pub fn keep_time() {
  tasks.all(
    running_time.keep_ticking,
    () => tasks.each_index(Chore.all.size, i => Chore.all[i].keep_up()),
  )
}

fn Chore.keep_up(self) {
  while tasks.sleep(@time_to_sleep()) is :woke {
    for batch in @due_rooms().chunks(@batch_size) {
      _ = tasks.map(batch, room_name => tasks.isolated(() => @ring_alarm(room_name)) catch why {
        Log.line("a room's clock failed: {why}")
      })

      if tasks.sleep(0s) is not :woke { return }
    }
  }
}

fn Chore.next_alarm(self, each: Room) -> MonotonicTime? {
  match self {
    :clocks => each.clock_alarm()
    :timed_bots => if each.is_timed() { each.bot_alarm() } else { none }
    :untimed_bots => if each.is_timed() { none } else { each.bot_alarm() }
  }
}

fn Chore.time_to_sleep(self) -> Duration {
  now = running_time.now()
  shared_state.read(Lobby, rooms => {
    var wake_at = now + longest_sleep
    rooms.by_name.each((_, each) => {
      if @next_alarm(each) is some(alarm) { wake_at = min(wake_at, alarm) }
    })

    max(wake_at - now, shortest_sleep)
  })
}

// Those that have waited longest come first.
fn Chore.due_rooms(self) -> List<Text> {
  now = running_time.now()
  shared_state.read(Lobby, rooms => {
    rooms.by_name
      .keys_where((_, each) => @next_alarm(each) is some(alarm) and alarm <= now)
      .sorted_by(name => @next_alarm(rooms.by_name.at(name)) else panic("it's due"))
  })
}

fn Chore.ring_alarm(self, room_name: Str) {
  match self {
    :clocks => lobby.run_clock(room_name)
    :timed_bots | :untimed_bots => lobby.run_bot(room_name)
  }
}
