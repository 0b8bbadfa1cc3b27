// What a visitor is told, and how lines are read.
import server/scenarios { write_bytes }
import ../main { with_server }
import ./helpers { heard_by, join, send }

test "a visitor is greeted, may mistype, and can quit" with scenarios {
  with_server(() => {
    expect send("ann", "").starts_with("Welcome to Doughnut into Mug.")
    expect send("ann", "dance\n").starts_with("Refused: that isn't a command")
    expect send("ann", "\n") == ""
    expect send("ann", " LOOK \r\n").starts_with("Refused: join a room first")

    reply = write_bytes("ann", "quit\n", 1s)
    expect reply.bytes() == "Goodbye.\n"
    expect reply.is_closed()
  })
}

test "anyone may read the help and study the deck" with scenarios {
  with_server(() => {
    help = send("ann", "help\n")
    for words in ["card CARD", "start SECONDS", "300 seconds", "two of your turns in a row"] {
      expect help.contains(words)
    }

    expect ["computer players", "bot easy", "bot hard", "drop NAME"].all(
      words => help.contains(words)
    )
    expect help.contains("take back your last move") and help.contains("three times in a game")
    expect send("ann", "cards\n").contains("medium: mug, needle, basket, hanger\n")
    expect send("ann", "card mug\n").contains("2 # # # . . . .    2 # . # . . # .\n")
    expect send("ann", "card spoon\n").starts_with("Refused: there's no such card")
  })
}

test "news reaches someone who is halfway through a line, however long it is" with scenarios {
  with_server(() => {
    size = each(10, 252, 253, 257, 258, 5_000, 100_000)
    _ = join("studio", "ann")
    expect send("ann", " ".repeat(size)) == ""
    _ = join("studio", "bob")
    expect heard_by("ann") == "bob joined. In the room: ann, bob.\n"

    // The end of a long line isn't taken for a command, and the next line is.
    no_game = "Refused: there's no game yet. Type start when everyone is here.\n"
    answer = if size + 4 > 256 { "Refused: that line is too long.\n" } else { no_game }
    expect send("ann", "look{each("\n", "\r\n")}look\n") == answer + no_game
  })
}
