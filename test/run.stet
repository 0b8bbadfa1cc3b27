// Tries the built server over real sockets.
import exec
import net
import unix
import ./served

const room_count = 50

fn main() {
  server = served.start()
  port = served.port()
  play_in_many_rooms(port)
  undo_in_a_flood(port)
  send_a_flood(port)
  run_out_of_time(port)

  // On Windows, :term is a kill.
  stopped = exec.stop(server, :term, 10s)
  if stopped is not :exited(0) and Process.system() is not :windows {
    panic("the server didn't stop cleanly")
  }
}

// Reads until `ending` has arrived, and returns all that was read.
fn read_through(client: net.Conn, ending: Str) -> Text {
  var received = List<u8>()
  while not received.contains(ending) {
    received.extend(client.next() else panic("the connection ended before {ending}"))
  }

  received.utf8_lossy()
}

// Fills each room with four players, and has the first of them play a turn that all four see.
fn play_in_many_rooms(port: net.Port) {
  var rooms = List<List<net.Conn>>()
  for number in 0..room_count {
    var players = List<net.Conn>()
    for seat in 0..4 {
      client = net.connect("127.0.0.1", port)
      client.add("join room{number} {seat}\n".bytes)
      _ = read_through(client, "{seat} joined.")
      players.push(client)
    }

    rooms.push(players)
  }

  for players in rooms { players[0].add("start\n".bytes) }
  for players in rooms {
    (_, order) = read_through(players[0], "'s turn.").cut_text("The order of play: ")
    first = order?.first_bytes(1).to_int() else panic("no order of play")
    players[first].add("move 4b2 5c3\nmove 4e2 5d3\n".bytes)
  }

  for players in rooms {
    for client in players { _ = read_through(client, "3 . . # @ . . .") }
  }
}

// Tries to take back a move a thousand times, without waiting for the answers.
fn undo_in_a_flood(port: net.Port) {
  client = net.connect("127.0.0.1", port)
  client.add("join undoing ann\nstart\n{"move 4b2 5c3\nundo\n".repeat(1_000)}quit\n".bytes)
  told = read_through(client, "Goodbye.")
  if told.count("ann took back 4b2 to 5c3.") != 3 { panic("a game allows three undos") }
  if told.count("Refused") != 2_000 - 7 { panic("answers were lost") }
}

// Sends a huge line, and then many of the costliest command without waiting for the answers.
fn send_a_flood(port: net.Port) {
  client = net.connect("127.0.0.1", port)
  client.add("join alone ann\nstart\n{"x".repeat(10 << 20)}\n".bytes)
  _ = read_through(client, "Refused: that line is too long.\n")

  client.add("{"hand\n".repeat(1_000)}quit\n".bytes)
  if read_through(client, "Goodbye.").count("Your cards") != 1_000 { panic("answers were lost") }
}

// On the real clock, the first player asks for 10 MB of help and reads none of it.
fn run_out_of_time(port: net.Port) {
  var players = List<net.Conn>()
  for seat in 0..2 {
    players.push(net.connect("127.0.0.1", port))
    players[seat].add("join timed {seat}\n".bytes)
    _ = read_through(players[seat], "{seat} joined.")
  }

  started_at = Clock.monotonic()
  players[0].add("start 10\n".bytes)
  (_, order) = read_through(players[0], "'s turn.").cut_text("The order of play: ")
  first = order?.first_bytes(1).to_int() else panic("no order of play")
  players[first].add("help\n".repeat(8_000).bytes)

  _ = read_through(players[1 - first], "{first} ran out of time.\n")
  elapsed = Clock.monotonic() - started_at
  if not (10s <= elapsed <= 11s) { panic("a turn of 10 seconds took {elapsed}") }
}
