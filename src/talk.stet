// Handles one connection: it reads each line, parses it, and sends the reply.
import net
import tasks
import server/listener
import ./command
import ./lobby { Member }
import ./newcomers
import ./outbox
import ./room
import ./running_time
import ./silence { Silence, max_silence }
import ./wording

const max_line_size = 256

pub const options: listener.Options = listener.Options {
  idle_timeout: max_silence,  // next_line adjusts this for someone who is in a game.
  shutdown_timeout: 4s,
  files_per_connection: 0,
  memory_per_connection: outbox.max_size + (20 << 10),
  limits: tasks.Limits { cpu: :per_slice(10s), memory: 4 << 20 },
}

pub fn handle_connection(edit connection: listener.Connection) {
  connection.send(wording.welcome)
  var member: Member? = none, silence = Silence(Clock.monotonic()), is_too_long = false
  loop {
    running_time.note_work()
    if member is some(seated) {
      output = seated.take_output()
      connection.send(output.text)
      if output.is_last { return }
    }

    line = next_line(edit connection, member, edit silence, edit is_too_long) else continue
    parsed = command.parse(line) catch e {
      connection.send(wording.refused(e.advice))
      continue
    }

    match parsed else continue {
      :help => connection.send(wording.help)
      :cards => connection.send(wording.deck())
      :card(card) => connection.send(wording.card_face(card))
      :join(_, _) if member is not none => connection.send(wording.refused("you're in a room"))
      :join(room_name, name) => {
        member = newcomers.join_in_turn(edit connection, room_name, name) catch room.Refusal(e) {
          connection.send(wording.room_refusal(e))
          continue
        }
      }
      :act(action) if member is some(seated) => {
        seated.act(action) catch newcomers.TooBusy(_) { connection.send(wording.too_busy) }
      }
      :act(_) => connection.send(wording.refused("join a room first, as in: join studio ann"))
      :quit => return connection.send("Goodbye.\n")
    }
  }
}

// Returns none if there's news for the member first, or if the line is too long. A slip of the
// keyboard shouldn't cost a player their game, so that doesn't end the connection. Such a line is
// dropped a piece at each call, with `is_too_long` set until it ends, so that news still gets out.
fn next_line(
  edit connection: listener.Connection,
  member: Member?,
  edit silence: Silence,
  edit is_too_long: Bool,
) -> List<u8>? {
  if member is some(seated) { silence.note_standing(seated.standing(), Clock.monotonic()) }
  connection.idle_timeout = silence.limit()
  connection.mark_idle()  // A shutdown doesn't wait for a connection that is between requests.
  line = (if member is some(seated) {
    try connection.read_line_or(max_line_size, seated.news(), () => seated.has_output())
  } else {
    connection.read_line(max_line_size)
  }) catch :too_long {
    connection.skip(connection.buffered().find_or_end('\n'))
    is_too_long = true
    silence.note_line(Clock.monotonic())
    return none
  }

  silence.note_line(Clock.monotonic())
  if not is_too_long { return line }
  is_too_long = false
  connection.send(wording.refused("that line is too long"))
  none
}

// The listener calls this whenever a connection ends, unless handle_connection returned normally.
pub fn send_goodbye(socket: net.Conn, reason: listener.EndReason) {
  match reason {
    :full => _ = Net.write(socket, "The server is full. Try again later.\n")
    :draining => _ = Net.write(socket, "The server is shutting down.\n")
    :idle => _ = Net.write(socket, "You have been silent for an hour. Goodbye.\n")
    :too_long | :stopped(_) | :closed | :aborted => {}
  }
}
