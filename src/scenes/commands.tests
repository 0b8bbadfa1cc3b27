// What a visitor is told, and how lines are read.
import server/scenarios { write_bytes, write_bytes_until }
import ../main { with_server }
import ./helpers { heard_by, hears_nothing, join, send, start_game }

const welcome = """
  Welcome to Doughnut into Mug.
  Type join ROOM NAME to meet other players, or help to learn how to play.

  """

const no_game = "Refused: there's no game yet. Type start when everyone is here.\n"

test "a visitor is greeted, may mistype, and can quit" with scenarios {
  with_server(() => {
    expect send("ann", "") == welcome
    expect send("ann", "dance\n").starts_with("Refused: that isn't a command")
    expect send("ann", "\n") == ""
    expect send("ann", " LOOK \r\n").starts_with("Refused: join a room first")

    reply = write_bytes("ann", "quit\n", 1s)
    expect reply.bytes() == "Goodbye.\n"
    expect reply.is_closed()
  })
}

test "anyone may read the help and study the deck" with scenarios {
  with_server(() => {
    help = send("ann", "help\n")
    for words in ["card CARD", "start SECONDS", "300 seconds", "two of your turns in a row"] {
      expect help.contains(words)
    }

    expect ["computer players", "bot easy", "bot hard", "drop NAME"].all(
      words => help.contains(words)
    )
    expect help.contains("take back your last move") and help.contains("three times in a game")
    expect send("ann", "cards\n").contains("medium: mug, needle, basket, hanger\n")
    expect send("ann", "card mug\n").contains("2 # # # . . . .    2 # . # . . # .\n")
    expect send("ann", "card spoon\n").starts_with("Refused: there's no such card")
  })
}

test "hand and fit need a game" with scenarios {
  with_server(() => {
    _ = join("studio", "ann")
    for line in ["hand\n", "fit mug\n"] { expect send("ann", line) == no_game }
  })
}

test "done, quit, look and help aren't commands if more words follow" with scenarios {
  with_server(() => {
    _ = start_game(["ann"])
    before = send("ann", "look\n")
    for line in ["done now\n", "quit now\n", "look around\n", "help me\n"] {
      expect send("ann", line) == "Refused: that isn't a command. Type help to see them.\n"
    }

    expect send("ann", "look\n") == before

    // The allowance grows at her second pass, so none has been counted yet.
    expect send("ann", "done\n").starts_with("It's ann's turn. A claim may have 3 cubes")
  })
}

test "a client that begins by speaking HTTP is disconnected, and can't join a room" with scenarios {
  with_server(() => {
    _ = join("studio", "ann")
    request = "POST / HTTP/1.1\r\nHost: x\r\n\r\njoin studio eve\r\n"
    reply = write_bytes_until("eve", request, 1s, _ => false)
    expect reply.bytes() == welcome and reply.is_closed()
    expect hears_nothing("ann")
  })
}

test "news reaches someone who is halfway through a line, however long it is" with scenarios {
  with_server(() => {
    size = each(10, 252, 253, 257, 258, 5_000, 100_000)
    _ = join("studio", "ann")
    expect send("ann", " ".repeat(size)) == ""
    _ = join("studio", "bob")
    expect heard_by("ann") == "bob joined. In the room: ann, bob.\n"

    // The end of a long line isn't taken for a command, and the next line is.
    answer = if size + 4 > 256 { "Refused: that line is too long.\n" } else { no_game }
    expect send("ann", "look{each("\n", "\r\n")}look\n") == answer + no_game
  })
}
