// Times three silent turns on the built server, while each of 2,000 other rooms has three hard
// computer players and a person who passes. Pass a number to have that many rooms.
import exec
import tasks
import ./helpers/arguments
import ./helpers/bot_room { BotRoom }
import ./helpers/served

const usual_rooms = 2_000

type Watcher { room: BotRoom, moves_seen: Int = 0 }

fn main() {
  room_count = arguments.number_of("rooms") else usual_rooms
  server = served.start()
  var crowd = List.filled_by(room_count, number => Watcher { room: bot_room.open(number) })
  for watcher in crowd { watcher.room.start() }
  for edit watcher in crowd {
    while not watcher.room.next_line().contains("started a game.") {}
  }

  (_, turns) = tasks.race(
    () => tasks.each(edit crowd, (_, watcher) => watcher.count_moves() catch e {
      if not tasks.is_canceled() { panic("a watcher was cut off: {e}") }
    }),
    () => time_turns() catch e { panic("the timed game was cut off: {e}") },
  )
  _ = exec.stop(server, :term, 10s)

  fewest = crowd.map(watcher => watcher.moves_seen).min() else panic("no rooms")
  Console.print("the turns took {turns}, and each room saw at least {fewest} moves")
  if not turns.all(turn => 9s <= turn <= 11s) { panic("the clock didn't keep its second") }
  if fewest == 0 { panic("some computer players never got to play") }
}

fn Watcher.count_moves(edit self) {
  loop {
    if @room.next_line().contains(" moved ") { @moves_seen += 1 }
  }
}

fn time_turns() -> List<Duration> {
  var ann = served.join("timed", "ann"), turns = List<Duration>()
  bob = served.join("timed", "bob")
  bob.send("start 10\n")
  _ = ann.line_with("It's ")
  var since = Clock.monotonic()
  for _ in 0..3 {
    _ = ann.line_with(" ran out of time.")
    now = Clock.monotonic()
    turns.push(now - since)
    since = now
  }

  turns
}
