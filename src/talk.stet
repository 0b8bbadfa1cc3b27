// Handles one connection: it reads each line, parses it, and sends the reply.
import net
import tasks
import server/listener
import ./command
import ./lump
import ./picture
import ./wording

const max_line_size = 256

pub const options: listener.Options = listener.Options {
  idle_timeout: 1h,  // Players think, and wait for each other.
  shutdown_timeout: 4s,
  files_per_connection: 0,
  limits: tasks.Limits { cpu: :per_slice(10s), memory: 4 << 20 },
}

pub fn handle_connection(edit connection: listener.Connection) {
  connection.send("Welcome to Doughnut into Mug.\n")
  loop {
    connection.mark_idle()  // A shutdown doesn't wait for a connection that is between requests.
    line = connection.read_line(max_line_size)
    parsed = command.parse(line) catch e {
      connection.send(wording.refused(e.advice))
      continue
    }

    match parsed else continue {
      :help => connection.send(wording.help)
      :cards => connection.send(wording.deck())
      :card(card) => connection.send(wording.card_face(card))
      :look => connection.send(picture.of_cubes(lump.doughnut().cubes))
      :quit => return connection.send("Goodbye.\n")
    }
  }
}

// The listener calls this whenever a connection ends, unless handle_connection returned normally.
pub fn send_goodbye(socket: net.Conn, reason: listener.EndReason) {
  match reason {
    :full => _ = Net.write(socket, "The server is full. Try again later.\n")
    :draining => _ = Net.write(socket, "The server is shutting down.\n")
    :idle => _ = Net.write(socket, "You have been silent for an hour. Goodbye.\n")
    :too_long => _ = Net.write(socket, "That line is too long. Goodbye.\n")
    :stopped(_) | :closed | :aborted => {}
  }
}
