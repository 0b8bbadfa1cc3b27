// Who is disconnected after an hour's silence, and who isn't.
import server/scenarios { wait, write_bytes }
import ../main { with_server }
import ./helpers { connect, heard_by, hears_nothing, join, send, start_game }

type PlayerCount = Int where 1 <= it <= 4
type Minutes = Int where 0 <= it < 60

// The player whose turn it is thinks for a while, and then looks at the clay or passes.
data Pause { minutes: Minutes, passes: Bool }
type Pauses = List<Pause> where it.size <= 8

test "a visitor who isn't in a room has an hour from each line" with scenarios {
  with_server(() => {
    connect("ann")
    for line in ["\n", "{"x".repeat(5_000)}\n", "cards\n"] {
      wait(59m, jumps: 2)
      expect not write_bytes("ann", line, 1s).is_closed()
    }

    wait(61m, jumps: 2)
    expect heard_by("ann") == "You have been silent for an hour. Goodbye.\n"
  })
}

test "a long line costs nobody their place, but an hour's silence does" with scenarios {
  with_server(() => {
    _ = join("studio", "ann")
    _ = join("studio", "bob")
    wait(59m)
    expect send("bob", "{"x".repeat(5_000)}\n") == "Refused: that line is too long.\n"
    wait(2m)
    expect heard_by("bob") == "ann left.\n"
    expect heard_by("ann").ends_with("You have been silent for an hour. Goodbye.\n")
  })
}

test "a line that never ends doesn't save a lone player from the hour of silence" with scenarios {
  with_server(() => {
    _ = start_game(["ann"], seconds: 10)
    _ = send("ann", "x".repeat(each(10, 5_000)))
    wait(59m, jumps: 2)
    expect hears_nothing("ann")
    wait(2m, jumps: 2)
    expect heard_by("ann") == "You have been silent for an hour. Goodbye.\n"
  })
}

test "a player who waits over an hour for slow ones keeps their place" with scenarios {
  with_server(() => {
    game = start_game(["ann", "bob", "cy", "di"], seconds: 1800)
    _ = send(game.order[3], "x".repeat(each(0, 10, 5_000)))
    for name in game.order[..3] {
      wait(29m)
      _ = send(name, "done\n")
    }

    expect heard_by(game.order[3]).ends_with("You have 2 moves left.\n")
  })
}

test "in a game, the hour of silence only disconnects a player who is left alone" (
  player_count: PlayerCount,
  before_start: Minutes,
  pauses: Pauses,
) with scenarios {
  with_server(() => {
    names = ["ann", "bob", "cy", "di"][..player_count]
    game = start_game(names, seconds: 1800, before_start: () => wait(1m * before_start, jumps: 2))
    var line_up = copy game.order

    // With others there, a pause is halved and ends in a pass, so that no turn runs out.
    for pause in pauses {
      thinking = if player_count > 1 { 30s * pause.minutes } else { 1m * pause.minutes }
      wait(thinking, jumps: 2)
      _ = send(line_up[0], "look\n")
      if player_count > 1 or pause.passes { _ = send(line_up[0], "done\n") }
      line_up.push(line_up.remove(0))
    }

    // Then the others quit, and the last has a whole hour from when their turn begins.
    for name in line_up { expect not write_bytes(name, "", 100ms).is_closed() }
    last = line_up.pop() else panic("no players")
    for name in line_up { _ = send(name, "quit\n") }
    wait(59m, jumps: 2)
    expect not write_bytes(last, "", 100ms).is_closed()
    wait(90s, jumps: 2)
    expect heard_by(last) == "You have been silent for an hour. Goodbye.\n"
  })
}
