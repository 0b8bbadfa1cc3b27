// What the scripts need to talk to the built server. They run with its path in PROGRAM and a free
// port in PORT.
import exec
import net
import settings

fn port() -> net.Port { settings.port("PORT") else panic("PORT isn't set") }

pub fn start() -> exec.Child {
  program = Env.get("PROGRAM") else panic("PROGRAM isn't set")
  command = exec.any_program(program, ["--listen", "127.0.0.1:{port()}"])
  :started(server) = exec.start(command, exec.Start { output: :pipe, error: :inherit })
    else panic("the server didn't start")
  if Exec.stream(server, :output)?.next() is none { panic("the server didn't start") }
  server
}

pub type Client { pub connection: net.Conn, unread: List<u8> = [] }

pub fn connect() -> Client { Client { connection: net.connect("127.0.0.1", port()) } }

pub fn Client.send(self, text: Str) { @connection.add(text.bytes) }

pub fn Client.next_line(edit self) -> Text {
  while not @unread.has('\n') {
    @unread.extend(@connection.next() else panic("the connection ended"))
  }

  end = @unread.find_or_end('\n')
  line = @unread[..end].utf8_lossy()
  @unread.remove_range(0, end + 1)
  line
}

// Reads as far as the next line that has these words, and returns that line.
pub fn Client.line_with(edit self, words: Str) -> Text {
  loop {
    line = @next_line()
    if line.contains(words) { return line }
  }
}

// The same, but returns all that it read.
pub fn Client.read_through(edit self, words: Str) -> Text {
  var text = ""
  loop {
    line = @next_line()
    text.add("{line}\n")
    if line.contains(words) { return text }
  }
}

pub fn join(room_name: Str, name: Str) -> Client {
  var client = connect()
  client.send("join {room_name} {name}\n")
  _ = client.line_with("{name} joined.")
  client
}

// Their names are p0, p1 and so on.
pub fn seat_players(room_name: Str, count: Int) -> List<Client> {
  List.filled_by(count, seat => join(room_name, "p{seat}"))
}

// Reads as far as the next turn of such players, and returns the number of the one whose turn it
// is.
pub fn Client.next_to_play(edit self) -> Int {
  @line_with("'s turn.").trim_prefix("It's p").first_bytes(1).to_int() else panic("no such player")
}
