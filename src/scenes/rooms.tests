// Joining and leaving rooms.
import tasks
import server/scenarios { close }
import ../main { with_server }
import ./helpers { bot_hint, connect, heard_by, hears_nothing, join, send, start_game }

test "those in a room hear who comes and goes, and other rooms don't" with scenarios {
  with_server(() => {
    expect join("studio", "ann") == "ann joined. In the room: ann.\n{bot_hint}"
    expect join("attic", "cy") == "cy joined. In the room: cy.\n{bot_hint}"
    expect join("studio", "bob") == "bob joined. In the room: ann, bob.\n"
    close("bob")
    expect heard_by("ann") == "bob joined. In the room: ann, bob.\nbob left.\n"
    expect hears_nothing("cy")
    expect send("cy", "join studio cy\n") == "Refused: you're in a room.\n"
    expect join("studio", "bob") == "bob joined. In the room: ann, bob.\n"
  })
}

test "a name has to be plain, and free in its room" with scenarios {
  with_server(() => {
    _ = join("studio", "ann")
    connect("other")
    expect send("other", "join studio ANN\n") == "Refused: someone in that room has that name.\n"
    expect send("other", "join studio a\u{1b}[2J\n").starts_with("Refused: a name is up to 16")
    expect send("other", "join studio {"a".repeat(17)}\n").starts_with("Refused: a name is")
    expect send("other", "join studio\n").starts_with("Refused: give a room and your name")
    expect hears_nothing("ann")
  })
}

test "the names of a room and a person may have 16 characters, in either case" with scenarios {
  with_server(() => {
    for name in ["first", "bob", "cy"] { connect(name) }
    _ = send("first", "JOIN Studio4567890123 ABCDEFGHIJKLMNOP\n")
    expect send("bob", "join sTUDIO4567890123 bob\n")
      == "bob joined. In the room: abcdefghijklmnop, bob.\n"
    expect send("cy", "join studio45678901234 cy\n")
      == "Refused: a name is up to 16 letters (a to z) and digits.\n"
  })
}

test "of six who join a room at once, four get in" with scenarios {
  with_server(() => {
    replies = simulate(only: [], () => tasks.map_index(6, i => join("studio", "p{i}")))
    expect replies.count(reply => reply == "Refused: that room is full.\n") == 2
    expect replies.count(reply => reply.contains(" joined. ")) == 4
  })
}

test "the game goes on when a player disconnects, and ends with the last" with scenarios {
  with_server(() => {
    (first, second) = start_game().pair()
    close(first)
    expect heard_by(second).starts_with("{first} left.\nIt's {second}'s turn.")
    expect send(second, "move 4b2 5c3\n").starts_with("{second} moved")
    _ = send(second, "quit\n")
    expect join("studio", "cy") == "cy joined. In the room: cy.\n{bot_hint}"
    expect send("cy", "look\n").starts_with("Refused: there's no game yet")
  })
}
