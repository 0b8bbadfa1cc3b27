// Has three hard computer players play in each of 50 rooms at once, on the built server and the
// real clock. Pass a number to go on for that many seconds.
import exec
import tasks
import ./helpers/arguments
import ./helpers/bot_room { is_persons_turn, is_win }
import ./helpers/served

const room_count = 50
const usual_seconds = 20

fn main() {
  time = Duration.from_seconds(arguments.number_of("seconds") else usual_seconds)
  server = served.start()
  until = Clock.monotonic() + time
  (rooms, answers) = tasks.all(
    () => tasks.map_index(room_count, number => time_pauses(number, until)),
    () => time_answers(until),
  )

  _ = exec.stop(server, :term, 10s)

  // A turn has at most three pauses, so this also keeps it within 4.5 seconds.
  check("pauses", rooms.flat_map(pauses => pauses), 500ms, 1500ms)
  check("answers", answers, 0s, 1s)
}

fn check(what: Str, times: [Duration], least: Duration, most: Duration) {
  [shortest, .., longest] = times.sorted() else panic("nothing was timed")
  Console.print("{times.size} {what} took from {shortest} to {longest}")
  if shortest < least or longest > most { panic("that is out of bounds") }
}

// Returns how long the computer players paused before each action.
fn time_pauses(number: Int, until: MonotonicTime) -> List<Duration> {
  var room = bot_room.open(number)
  room.start()

  var pauses = List<Duration>(), since: MonotonicTime? = none, has_just_moved = false
  while Clock.monotonic() < until {
    line = room.next_line()
    now = Clock.monotonic()
    is_move = line.contains(" moved ")
    is_claim = line.contains(" claimed the ")
    is_new_turn = line.starts_with("It's ")
    if not (is_move or is_claim or is_new_turn or is_win(line)) { continue }

    // A pass only shows as a new turn, and so does the end of a turn that a move has just ended.
    if since is some(start) and not (is_new_turn and has_just_moved and now - start < 100ms) {
      pauses.push(now - start)
    }

    has_just_moved = is_move
    since = if is_claim or is_persons_turn(line) or is_win(line) { none } else { now }
  }

  pauses
}

// Returns how long each `look` took, in a room of its own.
fn time_answers(until: MonotonicTime) -> List<Duration> {
  var client = served.connect(), answers = List<Duration>()
  client.send("join quiet bob\nstart\n")
  _ = client.line_with("You have")
  while Clock.monotonic() < until {
    start = Clock.monotonic()
    client.send("look\n")
    _ = client.line_with("It's ")
    answers.push(Clock.monotonic() - start)
    _ = tasks.sleep(50ms)
  }

  answers
}
