// Has three hard computer players play in each of 50 rooms at once, on the built server and the
// real clock. It runs with the program's path in PROGRAM and a free port in PORT. Pass a number to
// go on for that many seconds.
import exec
import net
import settings
import tasks

const room_count = 50
const usual_time = 20s

fn main() {
  time = match Env.args() {
    [] => usual_time
    [seconds] if seconds.to_int() is some(number) => Duration.from_seconds(number)
    else => panic("give the number of seconds, or nothing")
  }

  program = Env.get("PROGRAM") else panic("PROGRAM isn't set")
  port = settings.port("PORT") else panic("PORT isn't set")
  command = exec.any_program(program, ["--listen", "127.0.0.1:{port}"])
  :started(server) = exec.start(command, exec.Start { output: :pipe, error: :inherit })
    else panic("the server didn't start")
  if Exec.stream(server, :output)?.next() is none { panic("the server didn't start") }

  until = Clock.monotonic() + time
  (rooms, answers) = tasks.all(
    () => tasks.map_index(room_count, number => time_pauses(port, number, until)),
    () => time_answers(port, until),
  )

  _ = exec.stop(server, :term, 10s)

  // A turn has at most three pauses, so this also keeps it within 4.5 seconds.
  check("pauses", rooms.flat_map(pauses => pauses), 500ms, 1500ms)
  check("answers", answers, 0s, 1s)
}

fn check(what: Str, times: [Duration], least: Duration, most: Duration) {
  [shortest, .., longest] = times.sorted() else panic("nothing was timed")
  Console.print("{times.size} {what} took from {shortest} to {longest}")
  if shortest < least or longest > most { panic("that is out of bounds") }
}

type Client { connection: net.Conn, unread: List<u8> = [] }

fn Client.next_line(edit self) -> Text {
  while not @unread.has('\n') {
    @unread.extend(@connection.next() else panic("the connection ended"))
  }

  end = @unread.find_or_end('\n')
  line = @unread[..end].utf8_lossy()
  @unread.remove_range(0, end + 1)
  line
}

// Passes at each turn, and returns how long the computer players paused before each action.
fn time_pauses(port: net.Port, number: Int, until: MonotonicTime) -> List<Duration> {
  var client = Client { connection: net.connect("127.0.0.1", port) }
  client.connection.add("join room{number} ann\n{"bot hard\n".repeat(3)}start\n".bytes)

  var pauses = List<Duration>(), since: MonotonicTime? = none, has_just_moved = false
  while Clock.monotonic() < until {
    line = client.next_line()
    now = Clock.monotonic()
    is_move = line.contains(" moved ")
    is_claim = line.contains(" claimed the ")
    is_new_turn = line.starts_with("It's ")
    if not (is_move or is_claim or is_new_turn or line.contains(" wins, ")) { continue }

    // A pass only shows as a new turn, and so does the end of a turn that a move has just ended.
    if since is some(start) and not (is_new_turn and has_just_moved and now - start < 100ms) {
      pauses.push(now - start)
    }

    has_just_moved = is_move
    since = if is_claim or line.starts_with("It's ann") or line.contains(" wins, ") {
      none
    } else {
      now
    }

    if line.starts_with("It's ann") { client.connection.add("done\n".bytes) }
    if line.contains(" wins, ") { client.connection.add("start\n".bytes) }
  }

  pauses
}

// Returns how long each `look` took, in a room of its own.
fn time_answers(port: net.Port, until: MonotonicTime) -> List<Duration> {
  var client = Client { connection: net.connect("127.0.0.1", port) }, answers = List<Duration>()
  client.connection.add("join quiet bob\nstart\n".bytes)
  while not client.next_line().starts_with("You have") {}
  while Clock.monotonic() < until {
    start = Clock.monotonic()
    client.connection.add("look\n".bytes)
    while not client.next_line().starts_with("It's ") {}
    answers.push(Clock.monotonic() - start)
    _ = tasks.sleep(50ms)
  }

  answers
}
