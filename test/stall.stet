// Stops the built server with SIGSTOP for longer than a turn, and sends a move in the meantime.
import exec
import tasks
import ./helpers/served

fn main() {
  server = served.start()
  var players = served.seat_players("studio", 2)
  players[0].send("start 10\n")
  first = players[0].next_to_play()

  _ = tasks.sleep(1s)
  if Exec.signal(server, :stop, false) is not :done { panic("the server wasn't stopped") }
  _ = tasks.sleep(100ms)
  players[first].send("move 4b2 5c3\n")
  _ = tasks.sleep(10.9s)
  if Exec.signal(server, :cont, false) is not :done { panic("the server didn't resume") }

  var since = Clock.monotonic()
  tasks.limit_waits(2s, () => {
    for edit player in players { _ = player.line_with("p{first} moved 4b2 to 5c3.") }
    _ = players[first].line_with("You have 1 move left.")
  })

  for (seat, least) in [(first, 8s), (1 - first, 9.5s)] {
    _ = players[0].line_with("p{seat} ran out of time.")
    now = Clock.monotonic()
    if not (least <= now - since <= 11s) { panic("p{seat} ran out of time after {now - since}") }
    since = now
  }

  _ = exec.stop(server, :term, 10s)
}
