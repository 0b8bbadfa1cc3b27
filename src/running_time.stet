// The time that games go by, which leaves out any while that the server has stood still.
import tasks

// The server looks at the time more often than this, however busy or idle it is. So a longer gap
// between two looks is a stall.
const longest_gap = 2s

// Nobody can tell when in a gap the stall began, so a turn may gain this much from one.
const idle_gap = 250ms

pub shared port RunningTime = Stopwatch { look }
default RunningTime = Stopwatch {}

pub type Stopwatch { last_look: MonotonicTime? = none, stalled_for: Duration = 0s }

// Returns the running time, given the real one.
fn Stopwatch.look(edit self, real: MonotonicTime) -> MonotonicTime {
  if @last_look is some(last) and real - last > longest_gap { @stalled_for += real - last }
  @last_look = real
  real - @stalled_for
}

pub fn now() -> MonotonicTime { RunningTime.look(Clock.monotonic()) }

// Shows that the server is running, so that being busy isn't taken for a stall.
pub fn note_work() { _ = now() }

// The same for being idle. It goes on until it's canceled.
pub fn keep_ticking() {
  note_work()
  while tasks.sleep(idle_gap) is :woke { note_work() }
}
