// Times three silent turns on the built server, while each of 2,000 other rooms has three hard
// computer players and a person who passes. Pass a number to have that many rooms.
import exec
import tasks
import ./served { Client }

const usual_rooms = 2_000

type Watcher { client: Client, moves_seen: Int = 0 }

fn main() {
  room_count = match Env.args() {
    [] => usual_rooms
    [count] if count.to_int() is some(number) => number
    else => panic("give the number of rooms, or nothing")
  }

  server = served.start()
  var crowd = List<Watcher>()
  for number in 0..room_count {
    crowd.push(Watcher { client: served.join("room{number}", "cy") })
  }

  for watcher in crowd { watcher.client.send("{"bot hard\n".repeat(3)}start\n") }
  for edit watcher in crowd { _ = watcher.client.line_with("started a game.") }

  (_, turns) = tasks.race(
    () => tasks.each(edit crowd, (_, watcher) => watcher.keep_passing() catch e {
      if not tasks.is_canceled() { panic("a watcher was cut off: {e}") }
    }),
    () => time_turns() catch e { panic("the timed game was cut off: {e}") },
  )
  _ = exec.stop(server, :term, 10s)

  fewest = crowd.map(watcher => watcher.moves_seen).min() else panic("no rooms")
  Console.print("the turns took {turns}, and each room saw at least {fewest} moves")
  if not turns.all(turn => 9s <= turn <= 11s) { panic("the clock didn't keep its second") }
  if fewest == 0 { panic("some computer players never got to play") }
}

fn Watcher.keep_passing(edit self) {
  loop {
    line = @client.next_line()
    if line.contains(" moved ") { @moves_seen += 1 }
    if line.starts_with("It's cy") { @client.send("done\n") }
    if line.contains(" wins, ") { @client.send("start\n") }
  }
}

fn time_turns() -> List<Duration> {
  var ann = served.join("timed", "ann"), turns = List<Duration>()
  bob = served.join("timed", "bob")
  bob.send("start 10\n")
  _ = ann.line_with("It's ")
  var since = Clock.monotonic()
  for _ in 0..3 {
    _ = ann.line_with(" ran out of time.")
    now = Clock.monotonic()
    turns.push(now - since)
    since = now
  }

  turns
}
