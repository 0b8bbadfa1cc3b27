// How long a turn may take, and what comes of missing one.
import server/scenarios { wait, write_bytes, write_bytes_until }
import ../main { with_server }
import ./helpers { dismissal, heard_by, runs_out, send, start_game }

test "a plain start gives each turn 300 seconds, with a warning for that player alone"
    with scenarios {
  with_server(() => {
    game = start_game()
    (first, second) = game.pair()
    expect game.news_at(270s, first) == "You have 30 seconds left.\n"
    news = game.news_at(300s, second)
    expect news.starts_with(runs_out(first, second)) and news.ends_with("You have 2 moves left.\n")
    expect heard_by(first) == runs_out(first, second)
  })
}

test "each turn of a minute or more has one warning, and a shorter turn has none" with scenarios {
  with_server(() => {
    seconds = each(30, 31, 59, 60, 61)
    game = start_game(seconds: seconds)
    for turn, name in game.order {
      ends = 1s * seconds * (turn + 1)
      if seconds >= 60 {
        expect game.news_at(ends - 30s, name) == "You have 30 seconds left.\n"
        expect send(name, "move 1a1 1a2\n") == "Refused: there's no cube there to move.\n"
      }

      next = game.order[1 - turn]
      expect game.news_at(ends, name) == runs_out(name, next)
      expect heard_by(next).starts_with(runs_out(name, next))
    }
  })
}

test "start takes a whole number from 10 to 1800, and nothing else" with scenarios {
  with_server(() => {
    _ = start_game(seconds: each(10, 1800), before_start: () => {
      for rest in ["9", "1801", "soon", "10 20", "0", "-10", "+10", "10.0", "10s", "9".repeat(30)] {
        expect send("ann", "start {rest}\n")
          == "Refused: a turn may take from 10 to 1800 seconds, as in: start 60.\n"
        expect send("ann", "look\n").starts_with("Refused: there's no game yet")
      }

      expect heard_by("bob") == ""
    })
  })
}

test "questions, refusals and a move don't restart the time, and the cube stays" with scenarios {
  with_server(() => {
    game = start_game(seconds: 10)
    (first, second) = game.pair()
    for at in 1..10 {
      game.wait_until(1s * at)
      expect send(first, "look\n")
        .ends_with("It's {first}'s turn. A claim may have 3 cubes out of place.\n")
      if at == 6 {
        expect send(first, "move 4b2 5c3\n").ends_with("You have 1 move left.\n")
      }

      if at == 7 {
        expect send(first, "start 60\nmove 1a1 1a2\n").count("Refused") == 2
      }
    }

    expect game.news_at(10s, first) == runs_out(first, second)
    game.wait_until(12s)
    for line in ["move 5c3 4b2\n", "claim mug\n", "done\n"] {
      expect send(first, line) == "Refused: it isn't your turn.\n"
    }

    expect send(first, "look\n").contains("3 # # # # # # .    3 . . # . . . .\n")
  })
}

test "a turn that follows a short one gets all of its time" with scenarios {
  with_server(() => {
    game = start_game(seconds: 10)
    (first, second) = game.pair()
    game.wait_until(8s)
    _ = send(first, each("done\n", "move 4b2 5c3\nmove 4e2 5d3\n"))
    expect game.news_at(18s, first).starts_with(runs_out(second, first))
  })
}

test "a departure restarts the time only if it was the leaver's turn" with scenarios {
  with_server(() => {
    game = start_game(["ann", "bob", "cy"], seconds: 10)
    [first, second, third] = game.order else panic("three players")
    leaver = each(first, third)
    game.wait_until(5s)
    _ = send(leaver, "quit\n")
    expect heard_by(second).starts_with("{leaver} left.\n")
    if leaver == third {
      expect game.news_at(10s, second).starts_with(runs_out(first, second))
    } else {
      expect game.news_at(15s, second) == runs_out(second, third)
    }
  })
}

test "two missed turns put a player out, and the one who is left has no clock" with scenarios {
  with_server(() => {
    game = start_game(seconds: 10)
    (first, second) = game.pair()
    _ = send(first, "x".repeat(each(0, 10, 5_000)))  // They may be halfway through a line.
    game.wait_until(11s)
    _ = send(second, "done\n")
    expect heard_by(first).starts_with(runs_out(first, second))

    news = game.news_at(21s, second)
    expect news.starts_with(runs_out(first, second)) and news.ends_with("\n{first} left.\n")
    last = write_bytes(first, "", 1s)
    expect last.bytes() == runs_out(first, second) + dismissal and last.is_closed()

    game.wait_until(81s)
    expect heard_by(second) == ""
    expect send(second, "look\n")
      .ends_with("It's {second}'s turn. A claim may have 3 cubes out of place.\n")
    expect send(second, "done\n").starts_with("It's {second}'s turn. A claim may have 4 cubes")
  })
}

test "a move or a pass between two missed turns keeps a player in the game" with scenarios {
  with_server(() => {
    game = start_game(seconds: 10)
    (first, second) = game.pair()
    for line in ["", each("move 4b2 5c3\n", "done\n"), ""] {
      _ = send(first, line)
      wait(10s)
      if line == "done\n" { continue }  // The second missed that one.
      expect heard_by(second).contains("{first} ran out of time.\n")
      _ = send(second, "done\n")
    }

    reply = write_bytes(first, "", 1s)
    expect reply.bytes().ends_with("You have 2 moves left.\n") and not reply.is_closed()
  })
}

test "a player who has stopped reading is put out on time, and frees their name" with scenarios {
  with_server(() => {
    game = start_game(seconds: 10)
    (first, second) = game.pair()
    _ = write_bytes_until(first, "help\n".repeat(500), 1s, _ => true)
    expect game.news_at(10s, second).starts_with(runs_out(first, second))
    game.wait_until(11s)
    _ = send(second, "done\n")
    expect game.news_at(21s, second).ends_with("\n{first} left.\n")

    // Someone else takes that name, and the old connection has no part in their game.
    _ = send(second, "quit\n")
    expect send("heir", "join studio {first}\nstart\n").contains("Your cards")
    last = write_bytes_until(first, "", 5s, _ => false)
    expect last.bytes().ends_with(dismissal) and last.is_closed()
    expect last.bytes().utf8_lossy().count("card CARD") < 500  // So the server was held up.
    expect not last.bytes().contains("started a game")
    wait(5s)
    expect send("heir", "done\n").starts_with("It's {first}'s turn.")
  })
}

test "a line that never ends doesn't hold up the turn" with scenarios {
  with_server(() => {
    game = start_game(seconds: 10)
    (first, second) = game.pair()
    _ = send(first, "x".repeat(each(10, 5_000)))
    expect game.news_at(10s, second).starts_with(runs_out(first, second))
    expect heard_by(first) == runs_out(first, second)
  })
}

test "a lone player has no clock" with scenarios {
  with_server(() => {
    seconds = each(10, 60)
    game = start_game(["ann"], seconds: seconds)
    game.wait_until(3s * seconds)
    expect heard_by("ann") == ""
    expect send("ann", "move 4b2 5c3\n").ends_with("You have 1 move left.\n")
  })
}
