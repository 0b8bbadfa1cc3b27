// Tries the built server with clients that ask a lot of it: many at once, floods of commands, a
// huge line, and one that never reads. Then it has to stop cleanly.
import exec
import unix
import ./helpers/served

const room_count = 50

fn main() {
  server = served.start()
  play_in_many_rooms()
  undo_in_a_flood()
  send_a_flood()
  run_out_of_time()

  // On Windows, :term is a kill.
  stopped = exec.stop(server, :term, 10s)
  if stopped is not :exited(0) and Process.system() is not :windows {
    panic("the server didn't stop cleanly")
  }
}

// Fills each room with four players, and has the first of them play a turn that all four see.
fn play_in_many_rooms() {
  var rooms = List.filled_by(room_count, number => served.seat_players("room{number}", 4))
  for players in rooms { players[0].send("start\n") }
  for edit players in rooms {
    first = players[0].next_to_play()
    players[first].send("move 4b2 5c3\nmove 4e2 5d3\n")
  }

  for edit players in rooms {
    for edit client in players { _ = client.line_with("3 . . # @ . . .") }
  }
}

// Tries to take back a move a thousand times, without waiting for the answers.
fn undo_in_a_flood() {
  var client = served.connect()
  client.send("join undoing ann\nstart\n{"move 4b2 5c3\nundo\n".repeat(1_000)}quit\n")
  told = client.read_through("Goodbye.")
  if told.count("ann took back 4b2 to 5c3.") != 3 { panic("a game allows three undos") }
  if told.count("Refused") != 2_000 - 7 { panic("answers were lost") }
}

// Sends a huge line, and then many of the costliest command without waiting for the answers.
fn send_a_flood() {
  var client = served.connect()
  client.send("join alone ann\nstart\n{"x".repeat(10 << 20)}\n")
  _ = client.line_with("Refused: that line is too long.")

  client.send("{"hand\n".repeat(1_000)}quit\n")
  if client.read_through("Goodbye.").count("Your cards") != 1_000 { panic("answers were lost") }
}

// On the real clock, the first player asks for 10 MB of help and reads none of it.
fn run_out_of_time() {
  var players = served.seat_players("timed", 2)
  started_at = Clock.monotonic()
  players[0].send("start 10\n")
  first = players[0].next_to_play()
  players[first].send("help\n".repeat(8_000))

  _ = players[1 - first].line_with("p{first} ran out of time.")
  elapsed = Clock.monotonic() - started_at
  if not (10s <= elapsed <= 11s) { panic("a turn of 10 seconds took {elapsed}") }
}
