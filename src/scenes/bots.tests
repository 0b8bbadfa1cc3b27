// Computer players: their seats, and their play.
import tasks
import server/scenarios { checkpoint, close, wait, write_bytes }
import ../cards { Card }
import ../main { with_server }
import ./helpers { bot_hint, cards_in, connect, heard_by, hears_nothing, join, send }

// Listens until the player has heard these words, and returns all that they heard. Each pause in a
// computer player's turn has to last from 0.5 to 1.5 seconds, so call this just after a turn began.
fn watch_bots(name: Str, until: Str) -> Text {
  var heard = "", since = checkpoint().at
  while not heard.contains(until) {
    news = write_bytes(name, "", 2s).bytes().utf8_lossy()
    expect 500 <= checkpoint().at - since <= 1500
    expect news.count(" moved ") + news.count(" claimed the ") <= 1 and news != ""
    since = checkpoint().at
    heard.add(news)
  }

  heard
}

// Returns what the player hears from sending this until their next turn.
fn play_until_turn(name: Str, line: Str) -> Text {
  until = "It's {name}'s turn"
  reply = send(name, line)
  if reply.contains(until) { reply } else { reply + watch_bots(name, until) }
}

test "computer players take the free seats, and the lowest free numbers" with scenarios {
  with_server(() => {
    expect join("studio", "ann").ends_with(bot_hint)
    expect send("ann", "bot\n") == "easybot-1 joined. In the room: ann, easybot-1.\n"
    _ = send("ann", "bot hard\n")
    expect send("ann", "BOT Hard\n")
      == "hardbot-3 joined. In the room: ann, easybot-1, hardbot-2, hardbot-3.\n"
    expect send("ann", "bot\n") == "Refused: that room is full.\n"
    expect send("ann", "drop hardbot-2\n") == "hardbot-2 left.\n"
    expect send("ann", "bot easy\n")
      == "easybot-2 joined. In the room: ann, easybot-1, hardbot-3, easybot-2.\n"

    // It's the highest number that makes way, and not the last to join. Anyone may drop another.
    expect join("studio", "bob") == "bob joined. In the room: ann, easybot-1, easybot-2, bob.\n"
    expect send("bob", "DROP EasyBot-1\n") == "easybot-1 left.\n"
    expect heard_by("ann")
      == "hardbot-3 left.\nbob joined. In the room: ann, easybot-1, easybot-2, bob.\n"
        + "easybot-1 left.\n"
  })
}

test "a bot or a drop that's refused changes nobody's seat" with scenarios {
  with_server(() => {
    connect("ann")
    for line in ["bot\n", "drop easybot-1\n"] {
      expect send("ann", line).starts_with("Refused: join a room first")
    }

    expect send("ann", "join studio easybot-1\n").starts_with("Refused: a name is up to 16")
    _ = send("ann", "join studio ann\nbot\n")
    for (line, reason) in [
      ("bot medium", "a computer player is easy or hard, as in: bot hard"),
      ("bot hard hard", "a computer player is easy or hard, as in: bot hard"),
      ("drop", "name one computer player, as in: drop easybot-1"),
      ("drop easybot-1 now", "name one computer player, as in: drop easybot-1"),
      ("drop ann", "name a computer player that's in this room, as in: drop easybot-1"),
      ("drop hardbot-1", "name a computer player that's in this room, as in: drop easybot-1"),
    ] {
      expect send("ann", "{line}\n") == "Refused: {reason}.\n"
    }

    told = send("ann", "start\nbot\ndrop easybot-1\nlook\n")
    expect told.count("Refused: a game is under way in that room.\n") == 2
    expect told.count("has claimed nothing") == 2 and told.contains("easybot-1 has claimed")
    expect not told.contains("joined") and not told.contains("-1 left")
  })
}

test "a computer player makes way for a person, unless the join is refused" with scenarios {
  with_server(() => {
    _ = send("ann", "join studio ann\nbot\nbot hard\nbot hard\n")
    connect("bob")
    expect send("bob", "join studio ann\n") == "Refused: someone in that room has that name.\n"
    expect hears_nothing("ann")
    if each(true, false) {
      _ = send("ann", "start\n")
      expect join("studio", "bob") == "Refused: a game is under way in that room.\n"
      told = send("ann", "look\n")
      expect told.count("has claimed nothing") == 4 and not told.contains("-3 left")
    } else {
      news = "bob joined. In the room: ann, easybot-1, hardbot-2, bob.\n"
      expect join("studio", "bob") == news
      expect heard_by("ann") == "hardbot-3 left.\n{news}"
    }
  })
}

test "of four who join at once while bots are added, three get in" with scenarios {
  with_server(() => {
    _ = send("ann", "join studio ann\nbot\nbot\n")
    replies = simulate(only: [], () => tasks.map_index(5, i => {
      if i == 4 { send("ann", "bot hard\ndrop easybot-1\nbot\n") } else { join("studio", "p{i}") }
    }))

    expect replies[..4].count(reply => reply == "Refused: that room is full.\n") == 1
    expect replies[..4].count(reply => reply.contains(" joined. ")) == 3
  })
}

test "computer players go with the last person" with scenarios {
  with_server(() => {
    _ = send("ann", "join studio ann\nbot\nbot hard\n{each("", "start\n")}")
    match each(0..3) {
      0 => close("ann")
      1 => _ = send("ann", "quit\n")
      else => wait(61m)
    }

    expect join("studio", "bob") == "bob joined. In the room: bob.\n{bot_hint}"
  })
}

test "against a computer player there's no clock, and it plays at a pace that one can follow"
    with scenarios {
  with_server(() => {
    _ = send("ann", "join studio ann\nbot hard\n")
    expect not play_until_turn("ann", "start 10\n").contains("seconds")
    expect send("ann", "done\ndone\n").ends_with("Refused: it isn't your turn.\n")

    turn = watch_bots("ann", "It's ann's turn")
    expect turn.starts_with("hardbot-1 moved ") and turn.count("hardbot-1 moved ") == 2
    expect turn.count("@") == 2 and turn.count("#") == 2 * 23
    wait(30s)
    expect heard_by("ann") == ""
    expect send("ann", "look\n").contains("It's ann's turn.")

    wait(59m, jumps: 2)
    expect heard_by("ann") == ""
    wait(2m, jumps: 2)
    expect heard_by("ann") == "You have been silent for an hour. Goodbye.\n"
  })
}

test "a computer player beats someone who passes, keeps its last card secret, and stays"
    with scenarios {
  with_server(() => {
    _ = send("ann", "join studio ann\nbot\n")
    var heard = send("ann", "start\n")
    (_, rest) = heard.cut_text("\n")
    doughnut = copy rest?.cut_text("Type fit").0 else panic("no picture")
    own_cards = cards_in(heard)
    while not heard.contains("easybot-1 wins, with the ") {
      is_anns_turn = heard.ends_with("2 moves left.\n") or heard.ends_with("!\n")
      heard.add(if is_anns_turn { send("ann", "done\n") } else { watch_bots("ann", "\n") })
    }

    turns = heard.lines().filter(line => line.starts_with("It's "))
    expect turns.size <= 2 * 30 and not heard.contains("Refused")
    if heard.cut_text(" claimed the ").0.count("It's ") > 4 {
      expect turns[3].contains(" 3 cubes") and turns[4].contains(" 4 cubes")
    }

    named = Card.all.filter(card => heard.contains(" {card.name}") and not own_cards.has(card))
    expect named.size == 2 and named.all(card => heard.contains("claimed the {card.name}"))

    opening = send("ann", "start\n")
    expect opening.contains(doughnut) and opening.cut('\n').0.contains("easybot-1")
  })
}

test "the clock runs while two people play with a computer player, and no longer" with scenarios {
  with_server(() => {
    _ = send("ann", "join studio ann\nbot hard\n")
    _ = join("studio", "bob")
    var heard = send("ann", "start 10\n")
    expect heard.contains("Each turn may take 10 seconds.\n")
    while not heard.contains("It's bob's turn") {
      is_anns_turn = heard.ends_with("2 moves left.\n")
      heard.add(if is_anns_turn { send("ann", "done\n") } else { watch_bots("ann", "\n") })
    }

    wait(9.7s)
    expect heard_by("ann") == ""
    wait(300ms)
    heard = heard_by("ann")
    expect heard.starts_with("bob ran out of time.\n")
    expect send("bob", "quit\n").contains("Each turn may take 10 seconds.\n")

    wait(5s)
    expect (heard + heard_by("ann")).contains("It's ann's turn")
    wait(30s)
    expect heard_by("ann") == ""
    expect play_until_turn("ann", "done\n").contains("hardbot-1 moved ")
  })
}

test "nothing of a computer player's turn reaches a new room of the same name" with scenarios {
  with_server(() => {
    _ = send("ann", "join studio ann\nbot\nbot hard\n")
    (doughnut, _) = send("ann", "start\n").cut_text("Type fit")
    _ = send("ann", "done\n")  // If she isn't first, this is refused.
    close("ann")
    expect send("bob", "join studio bob\nstart\n").contains("bob joined. In the room: bob.\n")
    wait(5s)
    expect heard_by("bob") == ""
    expect doughnut.ends_with(send("bob", "look\n").cut_text("bob has").0)
  })
}
