// These tests run the real main on a simulated network and clock, so a wait takes no time and a
// race can be repeated.
import tasks
import server/scenarios { checkpoint, close, send_sigterm, wait, write_bytes, write_bytes_until }
import ./cards { Card }
import ./grid { Cell }
import ./recipes

fn with_server(scenario: fn()) {
  scenarios.run(main, settings: ["--listen", "127.0.0.1:8090"], scenario)
}

// Opens a connection of this name, unless it's open already, and reads past the welcome.
fn connect(name: Str) { _ = send(name, "") }

// Returns the answer, which has to begin within a second. For one that may come later or in pieces,
// give the words to read `until`.
fn send(name: Str, text: Str, until: Str? = none) -> Text {
  words = until else return write_bytes(name, text, 1s).bytes().utf8_lossy()
  write_bytes_until(name, text, 1m, reply => reply.bytes().contains(words)).bytes().utf8_lossy()
}

// Returns the news that has arrived already, without waiting for any.
fn heard_by(name: Str) -> Text { write_bytes(name, "", 1ms).bytes().utf8_lossy() }

// No news has arrived, and none does in the next second.
fn hears_nothing(name: Str) -> Bool { send(name, "") == "" }

// Connects under this name, and returns the answer to joining the room.
fn join(room_name: Str, name: Str) -> Text {
  connect(name)
  send(name, "join {room_name} {name}\n")
}

// A game as its players first saw it. They go by the names of their connections.
data Game {
  order: List<Text>,          // of play
  openings: Map<Text, Text>,  // what each was told at the start
  started_at: Int,            // in the scene's milliseconds
}

// Seats the players in a room, and has the first of them send `start`, with the `seconds` if
// they're given. A player's connection is named after them, as "ann" in the studio and as
// "ann in attic" anywhere else.
fn start_game(
  names: [Str] = ["ann", "bob"],
  seconds: Int? = none,
  room_name: Str = "studio",
  before_start: fn() = do_nothing,
) -> Game {
  suffix = if room_name == "studio" { "" } else { " in {room_name}" }
  players = names.map(name => name + suffix)
  for i, player in players { _ = send(player, "join {room_name} {names[i]}\n") }
  for player in players { _ = heard_by(player) }
  before_start()

  started_at = checkpoint().at
  line = seconds.map(number => "start {number}\n") else "start\n"
  var openings = Map<Text, Text>()
  for i, player in players {
    opening = if i == 0 { send(player, line) } else { heard_by(player) }
    expect opening.count("#") == 24 and opening.count("Your cards") == 1
    expect opening.lines().filter(each => each.contains("seconds")).join("")
      == if players.size > 1 { "Each turn may take {seconds else 300} seconds." } else { "" }
    openings[player] = opening
  }

  (_, rest) = openings.get(players[0])?.cut_text("The order of play: ") else panic("no opening")
  order = rest?.cut('.').0.split_text(", ").map(name => name + suffix) else panic("no order")
  Game { order, openings, started_at }
}

fn do_nothing() {}

// The players of a game of two, in the order of play.
fn Game.pair(self) -> (Text, Text) {
  [first, second] = @order else panic("it isn't a game of two")
  (first, second)
}

// Waits until this long after the start.
fn Game.wait_until(self, time: Duration) {
  left = time - Duration.from_ms(checkpoint().at - @started_at)
  expect left >= 0s
  wait(left)
}

// The player hears nothing until just before this time, and what's returned just after it.
fn Game.news_at(self, time: Duration, name: Str) -> Text {
  @wait_until(time - 100ms)
  expect heard_by(name) == ""
  @wait_until(time + 100ms)
  heard_by(name)
}

test "a visitor is greeted, may mistype, and can quit" with scenarios {
  with_server(() => {
    expect send("ann", "").starts_with("Welcome to Doughnut into Mug.")
    expect send("ann", "dance\n").starts_with("Refused: that isn't a command")
    expect send("ann", "\n") == ""
    expect send("ann", " LOOK \r\n").starts_with("Refused: join a room first")

    reply = write_bytes("ann", "quit\n", 1s)
    expect reply.bytes() == "Goodbye.\n"
    expect reply.is_closed()
  })
}

test "anyone may read the help and study the deck" with scenarios {
  with_server(() => {
    help = send("ann", "help\n")
    for words in ["card CARD", "start SECONDS", "300 seconds", "two of your turns in a row"] {
      expect help.contains(words)
    }

    expect ["computer players", "bot easy", "bot hard", "drop NAME"].all(
      words => help.contains(words)
    )
    expect help.contains("take back your last move") and help.contains("three times in a game")
    expect send("ann", "cards\n").contains("medium: mug, needle, basket, hanger\n")
    expect send("ann", "card mug\n").contains("2 # # # . . . .    2 # . # . . # .\n")
    expect send("ann", "card spoon\n").starts_with("Refused: there's no such card")
  })
}

const bot_hint = "Nobody else is here yet. Type bot to add a computer player.\n"

test "those in a room hear who comes and goes, and other rooms don't" with scenarios {
  with_server(() => {
    expect join("studio", "ann") == "ann joined. In the room: ann.\n{bot_hint}"
    expect join("attic", "cy") == "cy joined. In the room: cy.\n{bot_hint}"
    expect join("studio", "bob") == "bob joined. In the room: ann, bob.\n"
    close("bob")
    expect heard_by("ann") == "bob joined. In the room: ann, bob.\nbob left.\n"
    expect hears_nothing("cy")
    expect send("cy", "join studio cy\n") == "Refused: you're in a room.\n"
    expect join("studio", "bob") == "bob joined. In the room: ann, bob.\n"
  })
}

test "a name has to be plain, and free in its room" with scenarios {
  with_server(() => {
    _ = join("studio", "ann")
    connect("other")
    expect send("other", "join studio ANN\n") == "Refused: someone in that room has that name.\n"
    expect send("other", "join studio a\u{1b}[2J\n").starts_with("Refused: a name is up to 16")
    expect send("other", "join studio {"a".repeat(17)}\n").starts_with("Refused: a name is")
    expect send("other", "join studio\n").starts_with("Refused: give a room and your name")
    expect hears_nothing("ann")
  })
}

test "of six who join at once, four get in" with scenarios {
  with_server(() => {
    replies = simulate(only: [], () => tasks.map_index(6, i => join("studio", "p{i}")))
    expect replies.count(reply => reply == "Refused: that room is full.\n") == 2
    expect replies.count(reply => reply.contains(" joined. ")) == 4
  })
}

test "a long line costs nobody their place, but an hour's silence does" with scenarios {
  with_server(() => {
    _ = join("studio", "ann")
    _ = join("studio", "bob")
    wait(59m)
    expect send("bob", "{"x".repeat(5_000)}\n") == "Refused: that line is too long.\n"
    wait(2m)
    expect heard_by("bob") == "ann left.\n"
    expect heard_by("ann").ends_with("You have been silent for an hour. Goodbye.\n")
  })
}

test "players take turns, and both see each move" with scenarios {
  with_server(() => {
    (first, second) = start_game().pair()
    expect send(second, "move 4b2 5c3\n") == "Refused: it isn't your turn.\n"
    expect send(first, "move 4b2 5c3\n").ends_with("You have 1 move left.\n")

    seen = heard_by(second)
    expect seen.starts_with("{first} moved 4b2 to 5c3.\n")
    expect seen.contains("3 # # # # # # .    3 . . @ . . . .\n")

    turn = "It's {second}'s turn. A claim may have 3 cubes out of place.\n"
    expect send(first, "move 4e2 5d3\n").ends_with(turn)
    expect heard_by(second).ends_with("You have 2 moves left.\n")
    expect send(second, "done\n").starts_with("It's {first}'s turn.")
  })
}

fn runs_out(name: Str, next: Str, allowance: Int = 3) -> Text {
  "{name} ran out of time.\n"
    + "It's {next}'s turn. A claim may have {allowance} cubes out of place.\n"
}

test "a plain start gives each turn 300 seconds, with a warning for that player alone"
    with scenarios {
  with_server(() => {
    game = start_game()
    (first, second) = game.pair()
    expect game.news_at(270s, first) == "You have 30 seconds left.\n"
    news = game.news_at(300s, second)
    expect news.starts_with(runs_out(first, second)) and news.ends_with("You have 2 moves left.\n")
    expect heard_by(first) == runs_out(first, second)
  })
}

test "each turn of a minute or more has one warning, and a shorter turn has none" with scenarios {
  with_server(() => {
    seconds = each(30, 31, 59, 60, 61)
    game = start_game(seconds: seconds)
    for turn, name in game.order {
      ends = 1s * seconds * (turn + 1)
      if seconds >= 60 {
        expect game.news_at(ends - 30s, name) == "You have 30 seconds left.\n"
        expect send(name, "move 1a1 1a2\n") == "Refused: there's no cube there to move.\n"
      }

      next = game.order[1 - turn]
      expect game.news_at(ends, name) == runs_out(name, next)
      expect heard_by(next).starts_with(runs_out(name, next))
    }
  })
}

test "start takes a whole number from 10 to 1800, and nothing else" with scenarios {
  with_server(() => {
    _ = start_game(seconds: each(10, 1800), before_start: () => {
      for rest in ["9", "1801", "soon", "10 20", "0", "-10", "+10", "10.0", "10s", "9".repeat(30)] {
        expect send("ann", "start {rest}\n")
          == "Refused: a turn may take from 10 to 1800 seconds, as in: start 60.\n"
        expect send("ann", "look\n").starts_with("Refused: there's no game yet")
      }

      expect heard_by("bob") == ""
    })
  })
}

test "questions, refusals and a move don't restart the time, and the cube stays" with scenarios {
  with_server(() => {
    game = start_game(seconds: 10)
    (first, second) = game.pair()
    for at in 1..10 {
      game.wait_until(1s * at)
      expect send(first, "look\n")
        .ends_with("It's {first}'s turn. A claim may have 3 cubes out of place.\n")
      if at == 6 {
        expect send(first, "move 4b2 5c3\n").ends_with("You have 1 move left.\n")
      }

      if at == 7 {
        expect send(first, "start 60\nmove 1a1 1a2\n").count("Refused") == 2
      }
    }

    expect game.news_at(10s, first) == runs_out(first, second)
    game.wait_until(12s)
    for line in ["move 5c3 4b2\n", "claim mug\n", "done\n"] {
      expect send(first, line) == "Refused: it isn't your turn.\n"
    }

    expect send(first, "look\n").contains("3 # # # # # # .    3 . . # . . . .\n")
  })
}

test "a turn that follows a short one gets all of its time" with scenarios {
  with_server(() => {
    game = start_game(seconds: 10)
    (first, second) = game.pair()
    game.wait_until(8s)
    _ = send(first, each("done\n", "move 4b2 5c3\nmove 4e2 5d3\n"))
    expect game.news_at(18s, first).starts_with(runs_out(second, first))
  })
}

test "a departure restarts the time only if it was the leaver's turn" with scenarios {
  with_server(() => {
    game = start_game(["ann", "bob", "cy"], seconds: 10)
    [first, second, third] = game.order else panic("three players")
    leaver = each(first, third)
    game.wait_until(5s)
    _ = send(leaver, "quit\n")
    expect heard_by(second).starts_with("{leaver} left.\n")
    if leaver == third {
      expect game.news_at(10s, second).starts_with(runs_out(first, second))
    } else {
      expect game.news_at(15s, second) == runs_out(second, third)
    }
  })
}

const dismissal = "You missed two turns in a row. Goodbye.\n"

test "two missed turns put a player out, and the one who is left has no clock" with scenarios {
  with_server(() => {
    game = start_game(seconds: 10)
    (first, second) = game.pair()
    _ = send(first, "x".repeat(each(0, 10, 5_000)))  // They may be halfway through a line.
    game.wait_until(11s)
    _ = send(second, "done\n")
    expect heard_by(first).starts_with(runs_out(first, second))

    news = game.news_at(21s, second)
    expect news.starts_with(runs_out(first, second)) and news.ends_with("\n{first} left.\n")
    last = write_bytes(first, "", 1s)
    expect last.bytes() == runs_out(first, second) + dismissal and last.is_closed()

    game.wait_until(81s)
    expect heard_by(second) == ""
    expect send(second, "look\n")
      .ends_with("It's {second}'s turn. A claim may have 3 cubes out of place.\n")
    expect send(second, "done\n").starts_with("It's {second}'s turn. A claim may have 4 cubes")
  })
}

test "a move or a pass between two missed turns keeps a player in the game" with scenarios {
  with_server(() => {
    game = start_game(seconds: 10)
    (first, second) = game.pair()
    for line in ["", each("move 4b2 5c3\n", "done\n"), ""] {
      _ = send(first, line)
      wait(10s)
      if line == "done\n" { continue }  // The second missed that one.
      expect heard_by(second).contains("{first} ran out of time.\n")
      _ = send(second, "done\n")
    }

    reply = write_bytes(first, "", 1s)
    expect reply.bytes().ends_with("You have 2 moves left.\n") and not reply.is_closed()
  })
}

test "a player who has stopped reading is put out on time, and frees their name" with scenarios {
  with_server(() => {
    game = start_game(seconds: 10)
    (first, second) = game.pair()
    _ = write_bytes_until(first, "help\n".repeat(500), 1s, _ => true)
    expect game.news_at(10s, second).starts_with(runs_out(first, second))
    game.wait_until(11s)
    _ = send(second, "done\n")
    expect game.news_at(21s, second).ends_with("\n{first} left.\n")

    // Someone else takes that name, and the old connection has no part in their game.
    _ = send(second, "quit\n")
    expect send("heir", "join studio {first}\nstart\n").contains("Your cards")
    last = write_bytes_until(first, "", 5s, _ => false)
    expect last.bytes().ends_with(dismissal) and last.is_closed()
    expect last.bytes().utf8_lossy().count("card CARD") < 500  // So the server was held up.
    expect not last.bytes().contains("started a game")
    wait(5s)
    expect send("heir", "done\n").starts_with("It's {first}'s turn.")
  })
}

test "a lone player has no clock" with scenarios {
  with_server(() => {
    seconds = each(10, 60)
    game = start_game(["ann"], seconds: seconds)
    game.wait_until(3s * seconds)
    expect heard_by("ann") == ""
    expect send("ann", "move 4b2 5c3\n").ends_with("You have 1 move left.\n")
  })
}

test "a player who waits over an hour for slow ones keeps their place" with scenarios {
  with_server(() => {
    game = start_game(["ann", "bob", "cy", "di"], seconds: 1800)
    _ = send(game.order[3], "x".repeat(each(0, 10, 5_000)))
    for name in game.order[..3] {
      wait(29m)
      _ = send(name, "done\n")
    }

    expect heard_by(game.order[3]).ends_with("You have 2 moves left.\n")
  })
}

type PlayerCount = Int where 1 <= it <= 4
type Minutes = Int where 0 <= it < 60

// The player whose turn it is thinks for a while, and then looks at the clay or passes.
data Pause { minutes: Minutes, passes: Bool }
type Pauses = List<Pause> where it.size <= 8

test "in a game, the hour of silence only disconnects a player who is left alone" (
  player_count: PlayerCount,
  before_start: Minutes,
  pauses: Pauses,
) with scenarios {
  with_server(() => {
    names = ["ann", "bob", "cy", "di"][..player_count]
    game = start_game(names, seconds: 1800, before_start: () => wait(1m * before_start, jumps: 2))
    var line_up = copy game.order

    // With others there, a pause is halved and ends in a pass, so that no turn runs out.
    for pause in pauses {
      thinking = if player_count > 1 { 30s * pause.minutes } else { 1m * pause.minutes }
      wait(thinking, jumps: 2)
      _ = send(line_up[0], "look\n")
      if player_count > 1 or pause.passes { _ = send(line_up[0], "done\n") }
      line_up.push(line_up.remove(0))
    }

    // Then the others quit, and the last has a whole hour from when their turn begins.
    for name in line_up { expect not write_bytes(name, "", 100ms).is_closed() }
    last = line_up.pop() else panic("no players")
    for name in line_up { _ = send(name, "quit\n") }
    wait(59m, jumps: 2)
    expect not write_bytes(last, "", 100ms).is_closed()
    wait(90s, jumps: 2)
    expect heard_by(last) == "You have been silent for an hour. Goodbye.\n"
  })
}

test "a line that never ends doesn't hold up the turn" with scenarios {
  with_server(() => {
    game = start_game(seconds: 10)
    (first, second) = game.pair()
    _ = send(first, "x".repeat(each(10, 5_000)))
    expect game.news_at(10s, second).starts_with(runs_out(first, second))
    expect heard_by(first) == runs_out(first, second)
  })
}

test "nor does it keep a lone player's place for good" with scenarios {
  with_server(() => {
    _ = start_game(["ann"], seconds: 10)
    _ = send("ann", "x".repeat(each(10, 5_000)))
    wait(59m, jumps: 2)
    expect hears_nothing("ann")
    wait(2m, jumps: 2)
    expect heard_by("ann") == "You have been silent for an hour. Goodbye.\n"
  })
}

test "news reaches someone who is halfway through a line, however long it is" with scenarios {
  with_server(() => {
    size = each(10, 252, 253, 257, 258, 5_000, 100_000)
    _ = join("studio", "ann")
    expect send("ann", " ".repeat(size)) == ""
    _ = join("studio", "bob")
    expect heard_by("ann") == "bob joined. In the room: ann, bob.\n"

    // The end of a long line isn't taken for a command, and the next line is.
    no_game = "Refused: there's no game yet. Type start when everyone is here.\n"
    answer = if size + 4 > 256 { "Refused: that line is too long.\n" } else { no_game }
    expect send("ann", "look{each("\n", "\r\n")}look\n") == answer + no_game
  })
}

test "a visitor who isn't in a room has an hour from each line" with scenarios {
  with_server(() => {
    connect("ann")
    for line in ["\n", "{"x".repeat(5_000)}\n", "cards\n"] {
      wait(59m, jumps: 2)
      expect not write_bytes("ann", line, 1s).is_closed()
    }

    wait(61m, jumps: 2)
    expect heard_by("ann") == "You have been silent for an hour. Goodbye.\n"
  })
}

test "fit shows one player which cubes to move where" with scenarios {
  with_server(() => {
    (first, second) = start_game().pair()
    lines = send(second, "fit padlock\n").lines()
    expect lines[0] == "The padlock at its best fit, with 8 cubes out of place:"

    rows = lines.filter(line => line[0].is_digit()).join("")
    expect rows.count("#") == 16 and rows.count("x") == 8 and rows.count("o") == 8
    expect hears_nothing(first)
  })
}

test "fit says when a card sticks out of the grid, and draws the rest" with scenarios {
  with_server(() => {
    (first, _) = start_game().pair()

    // The key's tip and its last tooth lie just past column g.
    expect send(first, "fit key\n") == """
      The key at its best fit, with 8 cubes out of place:
        slice 4
        a b c d e f g
      1 . . . . . . .
      2 . # # # x . .
      3 x # # # x x .
      4 x # . o # # o
      5 x # # # x # .
      6 . # # # x o .
      7 . . . . . o .
      # fits, x is out of place, and o is where a cube is wanted.
      It sticks out of the grid by 4 cubes.

      """
  })
}

test "a refusal is explained to that player alone, and changes nothing" with scenarios {
  with_server(() => {
    (first, second) = start_game().pair()
    before = send(first, "look\n")
    for (line, reason) in [
      ("move 1a1 5c3", "there's no cube there to move"),
      ("move 4b2 4c2", "there's already a cube where it would go"),
      ("move 4b2 7g7", "setting it down there would leave it loose"),
      ("move 4b3 5c5", "lifting that cube would pinch the clay"),
      ("move 4b2 8c3", "a cell is a slice, a column and a row"),
      ("move 4b2", "give two cells"),
      ("claim", "name one card"),
      ("start", "a game is under way"),
    ] {
      expect send(first, "{line}\n").starts_with("Refused: {reason}")
    }

    expect send(first, "look\n") == before
    expect hears_nothing(second)
    expect join("studio", "cy") == "Refused: a game is under way in that room.\n"
  })
}

test "when both players send three moves at once, nobody makes more than two" with scenarios {
  with_server(() => {
    (first, second) = start_game().pair()
    names = [first, second]
    lines = [
      "move 4b2 5c3\nmove 4e2 5d3\nmove 4b6 5c5\n",
      "move 4b2 3c3\nmove 4e2 3d3\nmove 4e6 3c5\n",
    ]
    _ = simulate(only: [], () => tasks.map_index(2, i => send(names[i], lines[i])))
    _ = heard_by(first)
    clay = send(first, "look\n")
    expect clay.count("#") == 24

    // The first player's two moves were made, and 4b6 hasn't moved.
    expect clay.contains("3 . . # # . . .") and clay.contains("6 . # # #")
  })
}

test "the game goes on when a player disconnects, and ends with the last" with scenarios {
  with_server(() => {
    (first, second) = start_game().pair()
    close(first)
    expect heard_by(second).starts_with("{first} left.\nIt's {second}'s turn.")
    expect send(second, "move 4b2 5c3\n").starts_with("{second} moved")
    _ = send(second, "quit\n")
    expect join("studio", "cy") == "cy joined. In the room: cy.\n{bot_hint}"
    expect send("cy", "look\n").starts_with("Refused: there's no game yet")
  })
}

// The cards that are listed in a line such as "Your cards, with cubes out of place: key 7, mug 10."
fn cards_in(text: Str) -> List<Card> {
  line = text.lines().first_where(each => each.starts_with("Your cards")) else panic("no hand")
  line.words().filter_map(word => Card.from_name(word))
}

// A game of ann and bob in a room of its own: their connections, and what they were first told.
data Deal { ann: Text, bob: Text, ann_saw: Text, bobs_cards: List<Card> }

// Opens rooms until two of them start the same way for ann, though bob holds none of the same
// cards. That can't happen if a deal isn't random, or if the start tells ann about bob's cards.
fn twin_deals() -> (Deal, Deal) {
  var deals = List<Deal>()
  for number in 0..150 {
    [for_ann, for_bob] =
      start_game(room_name: "room{number}").openings.entry_list() else panic("it's a game of two")
    deal = Deal {
      ann: for_ann.key,
      bob: for_bob.key,
      ann_saw: for_ann.value,
      bobs_cards: cards_in(for_bob.value),
    }

    for other in deals {
      shares_a_card = deal.bobs_cards.any(card => other.bobs_cards.has(card))
      if other.ann_saw == deal.ann_saw and not shares_a_card { return (deal, other) }
    }

    deals.push(deal)
  }

  panic("no two games looked the same to ann")
}

// Both players try everything, in turn and out of it, and then bob leaves. Returns all that ann
// was sent.
fn what_ann_learns(deal: Deal) -> Text {
  var tries = "look\nhand\nstart\nmove 1a1 5c3\nmove 4b2 7g7\n", seen = ""
  for card in Card.all {
    tries.add("claim {card.name}\nfit {card.name}\ncard {card.name}\n")
  }

  // Whoever is to play moves a cube out or back, which leaves every card too far away.
  for lines in [tries, "move 4b2 5c3\nmove 5c3 4b2\n", tries, "done\n", tries] {
    _ = send(deal.bob, lines)
    seen.add(send(deal.ann, lines))
  }

  for _ in 0..2 {
    lines = "undo\nmove 4e6 5c5\nundo\ndone\n"
    _ = send(deal.bob, lines)
    seen.add(send(deal.ann, lines))
  }

  _ = send(deal.bob, "quit\n")
  seen + send(deal.ann, tries)
}

test "ann is sent the same bytes, whatever cards bob holds" with scenarios {
  with_server(() => {
    (one, other) = twin_deals()
    seen = what_ann_learns(one)
    expect what_ann_learns(other) == seen
    for words in ["bob moved", "bob left", "isn't your turn", "don't hold", "even at its best"] {
      expect seen.contains(words)
    }

    expect ["ann took back", "bob took back", "no move to take"].all(words => seen.contains(words))
  })
}

fn move_line(move: (Cell, Cell)) -> Text { "move {move.0.name()} {move.1.name()}\n" }

// The sculptor makes one move a turn while the other passes, and makes the last two in one turn.
// Returns the answer to the last.
fn sculpt(sculptor: Str, other: Str, moves: [(Cell, Cell)]) -> Text {
  for move in moves[..moves.size - 2] {
    expect not send(sculptor, "{move_line(move)}done\n").contains("Refused")
    _ = send(other, "done\n")
  }

  _ = send(sculptor, move_line(moves[moves.size - 2]))
  answer = send(sculptor, move_line(moves[moves.size - 1]))
  _ = heard_by(other)
  answer
}

test "when bob sculpts a card, ann can't tell whether he holds it" with scenarios {
  with_server(() => {
    (holding, bluffing) = twin_deals()
    moves = recipes.moves_to(holding.bobs_cards[0])
    [one, other] = [holding, bluffing].map(deal => {
      _ = send(deal.ann, "done\n")  // If bob is first, this is refused.
      _ = sculpt(deal.bob, deal.ann, moves)
      send(deal.ann, "look\n")
    }) else panic("there are two deals")

    expect one == other
  })
}

test "a player sculpts a card and claims it, and everyone sees that" with scenarios {
  with_server(() => {
    (first, second) = start_game().pair()
    hand = cards_in(send(first, "hand\n"))
    card = hand[each(0..3)]
    line = "claim {card.name}\n"
    expect send(first, line).starts_with("Refused: even at its best fit, ")

    answer = sculpt(first, second, recipes.moves_to(card))
    expect answer.contains("You have 0 moves left.")
    expect answer.contains(" You can claim the {card.name}!")
    expect answer.ends_with(" Type done to end your turn.\n")
    expect send(second, line) == "Refused: it isn't your turn.\n"
    expect send(first, "move 1a1 1a2\n")
      == "Refused: you have no moves left. Claim a card, or type done.\n"

    (clay, _) = send(first, "look\n").cut_text(first)
    turn = "It's {second}'s turn. A claim may have 3 cubes out of place.\n"
    news = "{first} claimed the {card.name}, with 0 cubes out of place!\n{turn}"
    expect send(first, line) == news
    expect heard_by(second).starts_with(news)

    // The clay stays as it is, but the card is used up.
    scores = "{first} has claimed the {card.name}.\n{second} has claimed nothing.\n"
    expect send(second, "look\n") == "{clay}{scores}{turn}"
    expect send(second, line) == "Refused: you don't hold that card.\n"
    _ = send(second, "done\n")
    expect cards_in(heard_by(first)) == hand.filter(held => held != card)
    expect send(first, line) == "Refused: you don't hold that card.\n"
  })
}

test "the second claim wins, and the room can play again" with scenarios {
  with_server(() => {
    (first, second) = start_game().pair()
    (doughnut, _) = send(first, "look\n").cut_text(first)
    [easy, medium, _] = cards_in(send(second, "hand\n")) else panic("a hand has three cards")
    _ = send(first, "done\n")
    _ = sculpt(second, first, recipes.moves_to(easy))
    expect not send(second, "claim {easy.name}\n").contains("wins")

    _ = send(first, "done\n")
    _ = sculpt(second, first, recipes.moves_from(easy) + recipes.moves_to(medium))
    news = "{second} claimed the {medium.name}, with 0 cubes out of place!\n"
      + "{second} wins, with the {easy.name} and the {medium.name}! Type start to play again.\n"
    expect send(second, "claim {medium.name}\n") == news
    expect heard_by(first) == news
    expect send(first, "done\n").starts_with("Refused: there's no game yet")

    expect join("studio", "cy") == "cy joined. In the room: ann, bob, cy.\n"
    expect cards_in(send("cy", "start\n")).size == 3
    overview = send("cy", "look\n")
    expect overview.starts_with(doughnut) and overview.count("has claimed nothing") == 3
  })
}

const there_and_back = "move 4b2 5c3\nundo\n"

const nothing_to_undo =
  "Refused: you have no move to take back. A move stands once its turn has ended.\n"

fn took_back_4b2(name: Str) -> Text {
  """
    {name} took back 4b2 to 5c3.
      slice 4
      a b c d e f g
    1 . . . . . . .
    2 . @ # # # . .
    3 # # # # # # .
    4 # # . . # # .
    5 # # # # # # .
    6 . # # # # . .
    7 . . . . . . .

    """
}

test "undo returns the cube, and the cards stand as they did" with scenarios {
  with_server(() => {
    _ = start_game(["ann"])
    hand = send("ann", "hand\n")
    _ = send("ann", "move 4b2 5c3\n")
    expect send("ann", "undo\n") == "{took_back_4b2("ann")}{hand}You have 2 moves left.\n"
  })
}

test "others see an undo but not the cards, and the move can be made again" with scenarios {
  with_server(() => {
    (first, second) = start_game().pair()
    _ = send(first, "move 4b2 5c3\n")
    _ = heard_by(second)
    expect send(first, "UNDO\n").starts_with(took_back_4b2(first))
    expect heard_by(second) == took_back_4b2(first)
    expect send(first, "move 4b2 5c3\n").ends_with("You have 1 move left.\n")
    expect send(first, "move 4e2 5d3\n").contains("It's {second}'s turn.")
  })
}

test "undo needs a game, a move of one's own, and no other words" with scenarios {
  with_server(() => {
    connect("cy")
    expect send("cy", "undo\n").starts_with("Refused: join a room first")
    _ = join("attic", "cy")
    expect send("cy", "undo\n").starts_with("Refused: there's no game yet")

    (first, second) = start_game().pair()
    for name in [first, second] { expect send(name, "undo\n") == nothing_to_undo }
    _ = send(first, "move 4b2 5c3\n")
    _ = heard_by(second)
    expect send(first, "undo 5c3\n")
      == "Refused: type undo by itself, to take back your last move.\n"
    expect send(second, "undo\n") == nothing_to_undo
    expect hears_nothing(first) and hears_nothing(second)
    expect send(first, "look\n").contains("3 # # # # # # .    3 . . # . . . .\n")
    expect send(first, "undo\n").starts_with(took_back_4b2(first))
    expect send(first, "undo\n") == nothing_to_undo
  })
}

test "each player has three undos in each game, and a refusal isn't one of them" with scenarios {
  with_server(() => {
    (first, second) = start_game().pair()
    expect send(first, "undo\n") == nothing_to_undo
    for _ in 0..3 {
      expect send(first, there_and_back).contains(took_back_4b2(first))
    }

    expect send(first, "move 4b2 5c3\n").ends_with("You have 1 move left.\n")
    _ = heard_by(second)
    expect send(first, "undo\n")
      == "Refused: you've taken back 3 moves, which is all that a game allows.\n"
    expect hears_nothing(second)
    expect send(first, "look\n").contains("3 # # # # # # .    3 . . # . . . .\n")
    _ = send(first, "done\n")
    expect send(second, "move 4e2 5d3\nundo\n").contains("{second} took back 4e2 to 5d3.\n")

    // The second player wins, and they start again.
    [easy, medium, _] = cards_in(send(second, "hand\n")) else panic("a hand has three cards")
    _ = send(second, "move 5c3 4b2\ndone\n")
    for (card, moves) in [
      (easy, recipes.moves_to(easy)),
      (medium, recipes.moves_from(easy) + recipes.moves_to(medium)),
    ] {
      _ = send(first, "done\n")
      _ = sculpt(second, first, moves)
      _ = send(second, "claim {card.name}\n")
    }

    expect send(second, "undo\n").starts_with("Refused: there's no game yet")
    _ = send(second, "start\ndone\n")  // If they aren't first, the pass is refused.
    expect send(first, there_and_back.repeat(4)).count(took_back_4b2(first)) == 3
  })
}

test "both moves can be taken back while the turn lasts" with scenarios {
  with_server(() => {
    _ = start_game(["ann"])
    (doughnut, _) = send("ann", "look\n").cut_text("ann")
    _ = send("ann", "done\n".repeat(10))
    expect send("ann", "move 4b2 5c3\nmove 4e2 5d3\n").contains("You have 0 moves left.")
    for (move, left) in [("4e2 to 5d3", "1 move"), ("4b2 to 5c3", "2 moves")] {
      reply = send("ann", "undo\n")
      expect reply.starts_with("ann took back {move}.\n") and reply.contains("have {left} left.")
    }

    overview = send("ann", "look\n")
    expect overview.starts_with(doughnut) and overview.contains("may have 8 cubes out of place")
  })
}

test "undo can't move a cube out of turn, or give a turn a third move" with scenarios {
  with_server(() => {
    (first, second) = start_game().pair()
    _ = send(first, "move 4b2 5c3\n{each("done", "move 4e2 5d3")}\n")
    expect send(first, "undo\n") == nothing_to_undo

    // The other player may leave the cube, move it on, or fill the cell that it came from.
    expect not send(second, "{each("", "move 5c3 5c5", "move 4e6 4b2")}\ndone\n")
      .contains("Refused")
    _ = heard_by(first)
    before = send(first, "look\n")
    expect send(first, "undo\n") == nothing_to_undo
    expect send(first, "look\n") == before
  })
}

test "a turn with a move that was taken back isn't missed, and gets no more time" with scenarios {
  with_server(() => {
    game = start_game(seconds: 10)
    (first, second) = game.pair()
    for turn in 0..3 {
      if turn == 1 {
        game.wait_until(16s)
        expect send(first, there_and_back).contains(took_back_4b2(first))
      }

      game.wait_until(11s * turn + 9s)
      _ = heard_by(second)
      expect game.news_at(11s * turn + 10s, second)
        .starts_with(runs_out(first, second, 3 + turn / 2))
      expect send(first, "undo\n").ends_with(nothing_to_undo)
      game.wait_until(11s * (turn + 1))
      expect not send(second, "done\n").contains("{first} left.")
    }

    expect game.news_at(43s, second).ends_with("\n{first} left.\n")
    last = write_bytes(first, "", 1s)
    expect last.bytes().ends_with(dismissal) and last.is_closed()
  })
}

test "computer players take the free seats, and the lowest free numbers" with scenarios {
  with_server(() => {
    expect join("studio", "ann").ends_with(bot_hint)
    expect send("ann", "bot\n") == "easybot-1 joined. In the room: ann, easybot-1.\n"
    _ = send("ann", "bot hard\n")
    expect send("ann", "BOT Hard\n")
      == "hardbot-3 joined. In the room: ann, easybot-1, hardbot-2, hardbot-3.\n"
    expect send("ann", "bot\n") == "Refused: that room is full.\n"
    expect send("ann", "drop hardbot-2\n") == "hardbot-2 left.\n"
    expect send("ann", "bot easy\n")
      == "easybot-2 joined. In the room: ann, easybot-1, hardbot-3, easybot-2.\n"

    // It's the highest number that makes way, and not the last to join. Anyone may drop another.
    expect join("studio", "bob") == "bob joined. In the room: ann, easybot-1, easybot-2, bob.\n"
    expect send("bob", "DROP EasyBot-1\n") == "easybot-1 left.\n"
    expect heard_by("ann")
      == "hardbot-3 left.\nbob joined. In the room: ann, easybot-1, easybot-2, bob.\n"
        + "easybot-1 left.\n"
  })
}

test "a bot or a drop that's refused changes nobody's seat" with scenarios {
  with_server(() => {
    connect("ann")
    for line in ["bot\n", "drop easybot-1\n"] {
      expect send("ann", line).starts_with("Refused: join a room first")
    }

    expect send("ann", "join studio easybot-1\n").starts_with("Refused: a name is up to 16")
    _ = send("ann", "join studio ann\nbot\n")
    for (line, reason) in [
      ("bot medium", "a computer player is easy or hard, as in: bot hard"),
      ("bot hard hard", "a computer player is easy or hard, as in: bot hard"),
      ("drop", "name one computer player, as in: drop easybot-1"),
      ("drop easybot-1 now", "name one computer player, as in: drop easybot-1"),
      ("drop ann", "name a computer player that's in this room, as in: drop easybot-1"),
      ("drop hardbot-1", "name a computer player that's in this room, as in: drop easybot-1"),
    ] {
      expect send("ann", "{line}\n") == "Refused: {reason}.\n"
    }

    told = send("ann", "start\nbot\ndrop easybot-1\nlook\n")
    expect told.count("Refused: a game is under way in that room.\n") == 2
    expect told.count("has claimed nothing") == 2 and told.contains("easybot-1 has claimed")
    expect not told.contains("joined") and not told.contains("-1 left")
  })
}

test "a computer player makes way for a person, unless the join is refused" with scenarios {
  with_server(() => {
    _ = send("ann", "join studio ann\nbot\nbot hard\nbot hard\n")
    connect("bob")
    expect send("bob", "join studio ann\n") == "Refused: someone in that room has that name.\n"
    expect hears_nothing("ann")
    if each(true, false) {
      _ = send("ann", "start\n")
      expect join("studio", "bob") == "Refused: a game is under way in that room.\n"
      told = send("ann", "look\n")
      expect told.count("has claimed nothing") == 4 and not told.contains("-3 left")
    } else {
      news = "bob joined. In the room: ann, easybot-1, hardbot-2, bob.\n"
      expect join("studio", "bob") == news
      expect heard_by("ann") == "hardbot-3 left.\n{news}"
    }
  })
}

test "of four who join at once while bots are added, three get in" with scenarios {
  with_server(() => {
    _ = send("ann", "join studio ann\nbot\nbot\n")
    replies = simulate(only: [], () => tasks.map_index(5, i => {
      if i == 4 { send("ann", "bot hard\ndrop easybot-1\nbot\n") } else { join("studio", "p{i}") }
    }))

    expect replies[..4].count(reply => reply == "Refused: that room is full.\n") == 1
    expect replies[..4].count(reply => reply.contains(" joined. ")) == 3
  })
}

test "computer players go with the last person" with scenarios {
  with_server(() => {
    _ = send("ann", "join studio ann\nbot\nbot hard\n{each("", "start\n")}")
    match each(0..3) {
      0 => close("ann")
      1 => _ = send("ann", "quit\n")
      else => wait(61m)
    }

    expect join("studio", "bob") == "bob joined. In the room: bob.\n{bot_hint}"
  })
}

// Listens until the player has heard these words, and returns all that they heard. Each pause in a
// computer player's turn has to last from 0.5 to 1.5 seconds, so call this just after a turn began.
fn watch_bots(name: Str, until: Str) -> Text {
  var heard = "", since = checkpoint().at
  while not heard.contains(until) {
    news = write_bytes(name, "", 2s).bytes().utf8_lossy()
    expect 500 <= checkpoint().at - since <= 1500
    expect news.count(" moved ") + news.count(" claimed the ") <= 1 and news != ""
    since = checkpoint().at
    heard.add(news)
  }

  heard
}

// Returns what the player hears from sending this until their next turn.
fn play_until_turn(name: Str, line: Str) -> Text {
  until = "It's {name}'s turn"
  reply = send(name, line)
  if reply.contains(until) { reply } else { reply + watch_bots(name, until) }
}

test "against a computer player there's no clock, and it plays at a pace that one can follow"
    with scenarios {
  with_server(() => {
    _ = send("ann", "join studio ann\nbot hard\n")
    expect not play_until_turn("ann", "start 10\n").contains("seconds")
    expect send("ann", "done\ndone\n").ends_with("Refused: it isn't your turn.\n")

    turn = watch_bots("ann", "It's ann's turn")
    expect turn.starts_with("hardbot-1 moved ") and turn.count("hardbot-1 moved ") == 2
    expect turn.count("@") == 2 and turn.count("#") == 2 * 23
    wait(30s)
    expect heard_by("ann") == ""
    expect send("ann", "look\n").contains("It's ann's turn.")

    wait(59m, jumps: 2)
    expect heard_by("ann") == ""
    wait(2m, jumps: 2)
    expect heard_by("ann") == "You have been silent for an hour. Goodbye.\n"
  })
}

test "a computer player beats someone who passes, keeps its last card secret, and stays"
    with scenarios {
  with_server(() => {
    _ = send("ann", "join studio ann\nbot\n")
    var heard = send("ann", "start\n")
    (_, rest) = heard.cut_text("\n")
    doughnut = copy rest?.cut_text("Type fit").0 else panic("no picture")
    own_cards = cards_in(heard)
    while not heard.contains("easybot-1 wins, with the ") {
      is_anns_turn = heard.ends_with("2 moves left.\n") or heard.ends_with("!\n")
      heard.add(if is_anns_turn { send("ann", "done\n") } else { watch_bots("ann", "\n") })
    }

    turns = heard.lines().filter(line => line.starts_with("It's "))
    expect turns.size <= 2 * 30 and not heard.contains("Refused")
    if heard.cut_text(" claimed the ").0.count("It's ") > 4 {
      expect turns[3].contains(" 3 cubes") and turns[4].contains(" 4 cubes")
    }

    named = Card.all.filter(card => heard.contains(" {card.name}") and not own_cards.has(card))
    expect named.size == 2 and named.all(card => heard.contains("claimed the {card.name}"))

    opening = send("ann", "start\n")
    expect opening.contains(doughnut) and opening.cut('\n').0.contains("easybot-1")
  })
}

test "the clock runs while two people play with a computer player, and no longer" with scenarios {
  with_server(() => {
    _ = send("ann", "join studio ann\nbot hard\n")
    _ = join("studio", "bob")
    var heard = send("ann", "start 10\n")
    expect heard.contains("Each turn may take 10 seconds.\n")
    while not heard.contains("It's bob's turn") {
      is_anns_turn = heard.ends_with("2 moves left.\n")
      heard.add(if is_anns_turn { send("ann", "done\n") } else { watch_bots("ann", "\n") })
    }

    wait(9.7s)
    expect heard_by("ann") == ""
    wait(300ms)
    heard = heard_by("ann")
    expect heard.starts_with("bob ran out of time.\n")
    expect send("bob", "quit\n").contains("Each turn may take 10 seconds.\n")

    wait(5s)
    expect (heard + heard_by("ann")).contains("It's ann's turn")
    wait(30s)
    expect heard_by("ann") == ""
    expect play_until_turn("ann", "done\n").contains("hardbot-1 moved ")
  })
}

test "nothing of a computer player's turn reaches a new room of the same name" with scenarios {
  with_server(() => {
    _ = send("ann", "join studio ann\nbot\nbot hard\n")
    (doughnut, _) = send("ann", "start\n").cut_text("Type fit")
    _ = send("ann", "done\n")  // If she isn't first, this is refused.
    close("ann")
    expect send("bob", "join studio bob\nstart\n").contains("bob joined. In the room: bob.\n")
    wait(5s)
    expect heard_by("bob") == ""
    expect doughnut.ends_with(send("bob", "look\n").cut_text("bob has").0)
  })
}

const bot_and_drop = "bot\ndrop easybot-1\n"

test "a flood of bot and drop doesn't put out someone who is slow to read" with scenarios {
  with_server(() => {
    _ = join("studio", "ann")
    _ = join("studio", "bob")
    var bob_heard = ""
    for _ in 0..20 { bob_heard.add(send("bob", bot_and_drop.repeat(150))) }

    ann_heard = send("ann", "start\n", until: "ann started a game.")
    expect not ann_heard.contains("Goodbye") and ann_heard.contains("ann started a game.")
    expect not ann_heard.contains("Refused")
    for news in ["easybot-1 joined.", "easybot-1 left."] {
      expect ann_heard.count(news) == bob_heard.count(news)
    }
  })
}

const too_busy =
  "Refused: too many players are coming and going in this room. Try again in a moment.\n"

test "twenty pasted commands work at once, and only the sender hears that it's too many"
    with scenarios {
  with_server(() => {
    connect("ann")
    pair = "easybot-1 joined. In the room: ann, easybot-1.\neasybot-1 left.\n"
    expect send("ann", "join studio ann\n{bot_and_drop.repeat(10)}")
      == "ann joined. In the room: ann.\n{bot_hint}{pair.repeat(10)}"

    _ = join("studio", "bob")
    wait(1s)
    told = send("ann", bot_and_drop.repeat(50))
    expect told.count("easybot-1 joined.") == 40 and told.count(too_busy) == 10
    heard = heard_by("bob")
    expect heard.count("easybot-1 joined.") == 40 and heard.lines().size == 80
    expect send("ann", "bot\n") == "easybot-1 joined. In the room: ann, bob, easybot-1.\n"
  })
}

const still_in_line = "That room is busy, so you're waiting in line to join it.\n"

// A hundred visitors a second join the studio and quit, and read until they've heard these words.
fn rush(count: Int, until: Str) -> List<Text> {
  tasks.map_index(count, i => {
    _ = tasks.sleep(10ms * i)
    told = send("p{i}", "join studio p{i}\nquit\n", until)
    close("p{i}")
    told
  })
}

test "in a rush of visitors, each waits their turn, and nobody is refused or missed"
    with scenarios {
  with_server(() => {
    _ = join("studio", "ann")
    (visits, heard_early) = tasks.all(
      () => rush(200, "Goodbye.\n"),
      () => {
        // Other rooms don't wait, and a computer player can't go ahead of those who do.
        wait(2s)
        expect join("attic", "cy") == "cy joined. In the room: cy.\n{bot_hint}"
        send("ann", "bot\n", until: too_busy)
      },
    )

    expect visits.all(told => told.contains(" joined. ") and not told.contains("Refused"))
    expect visits.any(told => told.contains(still_in_line))
    heard = heard_early + heard_by("ann")
    expect heard.count(too_busy) == 1
    expect heard.lines().filter(line => line.ends_with(" left.")).join(" ")
      == List.filled_by(200, i => "p{i} left.").join(" ")
    expect join("studio", "bob") == "bob joined. In the room: ann, bob.\n"
  })
}

test "those who give up waiting to join don't hold up the rest for long" with scenarios {
  with_server(() => {
    _ = join("studio", "ann")
    _ = rush(500, "Welcome")
    started_at = checkpoint().at
    expect send("bob", "join studio bob\n", until: " joined. ").ends_with("room: ann, bob.\n")
    expect checkpoint().at - started_at <= 2_000
    heard = heard_by("ann")
    expect heard.count(" joined. ") == heard.count(" left.") + 1
  })
}

// Stops the server as SIGSTOP does, and returns at once.
fn stall(time: Duration) { scenarios.main_host().pause(time) }

// Waits for it through any stalls.
fn next_news(name: Str) -> Text {
  write_bytes_until(name, "", 10m, reply => reply.bytes() != "").bytes().utf8_lossy()
}

test "a move that's sent while the server stands still is made, and the turn goes on"
    with scenarios {
  with_server(() => {
    game = start_game(seconds: 10)
    (first, second) = game.pair()
    game.wait_until(1s)
    stall(11s)
    reply = send(first, "move 4b2 5c3\n", until: " left.\n")
    expect reply.starts_with("{first} moved 4b2 to 5c3.\n")
    expect reply.ends_with("You have 1 move left.\n")
    expect heard_by(second).starts_with("{first} moved 4b2 to 5c3.\n")

    game.wait_until(20.9s)
    expect heard_by(first) == ""
    expect next_news(first) == runs_out(first, second)
    ran_out_at = checkpoint().at
    expect ran_out_at - game.started_at <= 22_000
    expect next_news(first).starts_with(runs_out(second, first))
    expect 9_900 <= checkpoint().at - ran_out_at <= 10_100
  })
}

test "a stall doesn't make a second missed turn" with scenarios {
  with_server(() => {
    game = start_game(seconds: 10)
    (first, second) = game.pair()
    game.wait_until(11s)
    _ = send(second, "done\n")
    game.wait_until(12s)
    expect heard_by(first).ends_with("You have 2 moves left.\n")
    time = each(30s, 2h)
    stall(time)
    wait(time + 1s, jumps: 2)
    expect heard_by(first) == ""
    expect send(first, "done\n").starts_with("It's {second}'s turn.")
  })
}

type RunningMs = Int where 1 <= it <= 19_000
type StalledMs = Int where 2_001 <= it <= 70_000
data Stall { after_ms: RunningMs, for_ms: StalledMs }
type Stalls = List<Stall> where it.size <= 3

// How long the server has run for, this long after the first of the stalls' periods began.
fn running_ms(stalls: [Stall], elapsed_ms: Int) -> Int {
  var at = 0, stalled = 0
  for each in stalls {
    at += each.after_ms
    stalled += (elapsed_ms - at).clamp(0, each.for_ms)
    at += each.for_ms
  }

  elapsed_ms - stalled
}

test "whenever the server stalls, a turn and its warning go by the time that it has run" (
  stalls: Stalls,
) with scenarios {
  with_server(() => {
    game = start_game(seconds: 60)
    (first, second) = game.pair()
    game.wait_until(1s)
    tasks.all(
      () => {
        for (due_ms, news) in [
          (30_000, "You have 30 seconds left.\n"),
          (60_000, runs_out(first, second)),
        ] {
          expect next_news(first) == news
          late_ms = 1_000 + running_ms(stalls, checkpoint().at - game.started_at - 1_000) - due_ms
          expect 0 <= late_ms <= 200 + 800 * stalls.size
        }
      },
      () => {
        for each in stalls {
          _ = tasks.sleep(1ms * each.after_ms)
          stall(1ms * each.for_ms)
          _ = tasks.sleep(1ms * each.for_ms)
        }
      },
    )
  })
}

test "a shutdown doesn't wait for an idle client" with scenarios {
  with_server(() => {
    connect("ann")
    since = checkpoint()
    send_sigterm()
    expect since.exit_codes() == [0]
    elapsed_ms = checkpoint().at - since.at
    expect elapsed_ms < 1000
    expect heard_by("ann") == "The server is shutting down.\n"
  })
}
