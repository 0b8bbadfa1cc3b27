// Has three hard computer players play in each of 50 rooms at once, on the built server and the
// real clock. Pass a number to go on for that many seconds.
import exec
import tasks
import ./served

const room_count = 50
const usual_time = 20s

fn main() {
  time = match Env.args() {
    [] => usual_time
    [seconds] if seconds.to_int() is some(number) => Duration.from_seconds(number)
    else => panic("give the number of seconds, or nothing")
  }

  server = served.start()
  until = Clock.monotonic() + time
  (rooms, answers) = tasks.all(
    () => tasks.map_index(room_count, number => time_pauses(number, until)),
    () => time_answers(until),
  )

  _ = exec.stop(server, :term, 10s)

  // A turn has at most three pauses, so this also keeps it within 4.5 seconds.
  check("pauses", rooms.flat_map(pauses => pauses), 500ms, 1500ms)
  check("answers", answers, 0s, 1s)
}

fn check(what: Str, times: [Duration], least: Duration, most: Duration) {
  [shortest, .., longest] = times.sorted() else panic("nothing was timed")
  Console.print("{times.size} {what} took from {shortest} to {longest}")
  if shortest < least or longest > most { panic("that is out of bounds") }
}

// Passes at each turn, and returns how long the computer players paused before each action.
fn time_pauses(number: Int, until: MonotonicTime) -> List<Duration> {
  var client = served.connect()
  client.send("join room{number} ann\n{"bot hard\n".repeat(3)}start\n")

  var pauses = List<Duration>(), since: MonotonicTime? = none, has_just_moved = false
  while Clock.monotonic() < until {
    line = client.next_line()
    now = Clock.monotonic()
    is_move = line.contains(" moved ")
    is_claim = line.contains(" claimed the ")
    is_new_turn = line.starts_with("It's ")
    if not (is_move or is_claim or is_new_turn or line.contains(" wins, ")) { continue }

    // A pass only shows as a new turn, and so does the end of a turn that a move has just ended.
    if since is some(start) and not (is_new_turn and has_just_moved and now - start < 100ms) {
      pauses.push(now - start)
    }

    has_just_moved = is_move
    since = if is_claim or line.starts_with("It's ann") or line.contains(" wins, ") {
      none
    } else {
      now
    }

    if line.starts_with("It's ann") { client.send("done\n") }
    if line.contains(" wins, ") { client.send("start\n") }
  }

  pauses
}

// Returns how long each `look` took, in a room of its own.
fn time_answers(until: MonotonicTime) -> List<Duration> {
  var client = served.connect(), answers = List<Duration>()
  client.send("join quiet bob\nstart\n")
  while not client.next_line().starts_with("You have") {}
  while Clock.monotonic() < until {
    start = Clock.monotonic()
    client.send("look\n")
    while not client.next_line().starts_with("It's ") {}
    answers.push(Clock.monotonic() - start)
    _ = tasks.sleep(50ms)
  }

  answers
}
