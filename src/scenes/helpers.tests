// What the scenes share. Each file here tries one subject on the real main, over a simulated
// network and clock, so a wait takes no time and a race can be repeated.
import server/scenarios { checkpoint, wait, write_bytes, write_bytes_until }
import ../cards { Card }
import ../lump { Move }

// Opens a connection of this name, unless it's open already, and reads past the welcome.
pub fn connect(name: Str) { _ = send(name, "") }

// Returns the answer, which has to begin within a second. For one that may come later or in pieces,
// give the words to read `until`.
pub fn send(name: Str, text: Str, until: Str? = none) -> Text {
  words = until else return write_bytes(name, text, 1s).bytes().utf8_lossy()
  write_bytes_until(name, text, 1m, reply => reply.bytes().contains(words)).bytes().utf8_lossy()
}

// Returns the news that has arrived already, without waiting for any.
pub fn heard_by(name: Str) -> Text { write_bytes(name, "", 1ms).bytes().utf8_lossy() }

// No news has arrived, and none does in the next second.
pub fn hears_nothing(name: Str) -> Bool { send(name, "") == "" }

// Connects under this name, and returns the answer to joining the room.
pub fn join(room_name: Str, name: Str) -> Text {
  connect(name)
  send(name, "join {room_name} {name}\n")
}

// A game as its players first saw it. They go by the names of their connections.
pub data Game {
  order: List<Text>,          // of play
  openings: Map<Text, Text>,  // what each was told at the start
  started_at: Int,            // in the scene's milliseconds
}

// Seats the players in a room, and has the first of them send `start`, with the `seconds` if
// they're given. A player's connection is named after them, as "ann" in the studio and as
// "ann in attic" anywhere else.
pub fn start_game(
  names: [Str] = ["ann", "bob"],
  seconds: Int? = none,
  room_name: Str = "studio",
  before_start: fn() = do_nothing,
) -> Game {
  suffix = if room_name == "studio" { "" } else { " in {room_name}" }
  players = names.map(name => name + suffix)
  for i, player in players { _ = send(player, "join {room_name} {names[i]}\n") }
  for player in players { _ = heard_by(player) }
  before_start()

  started_at = checkpoint().at
  line = seconds.map(number => "start {number}\n") else "start\n"
  var openings = Map<Text, Text>()
  for i, player in players {
    opening = if i == 0 { send(player, line) } else { heard_by(player) }
    expect opening.count("#") == 24 and opening.count("Your cards") == 1
    expect opening.lines().filter(each => each.contains("seconds")).join("")
      == if players.size > 1 { "Each turn may take {seconds else 300} seconds." } else { "" }
    openings[player] = opening
  }

  (_, rest) = openings.get(players[0])?.cut_text("The order of play: ") else panic("no opening")
  order = rest?.cut('.').0.split_text(", ").map(name => name + suffix) else panic("no order")
  Game { order, openings, started_at }
}

pub fn do_nothing() {}

// The players of a game of two, in the order of play.
pub fn Game.pair(self) -> (Text, Text) {
  [first, second] = @order else panic("it isn't a game of two")
  (first, second)
}

// Waits until this long after the start.
pub fn Game.wait_until(self, time: Duration) {
  left = time - Duration.from_ms(checkpoint().at - @started_at)
  expect left >= 0s
  wait(left)
}

// The player hears nothing until just before this time, and what's returned just after it.
pub fn Game.news_at(self, time: Duration, name: Str) -> Text {
  @wait_until(time - 100ms)
  expect heard_by(name) == ""
  @wait_until(time + 100ms)
  heard_by(name)
}

// The cards that are listed in a line such as "Your cards, with cubes out of place: key 7, mug 10."
pub fn cards_in(text: Str) -> List<Card> {
  line = text.lines().first_where(each => each.starts_with("Your cards")) else panic("no hand")
  line.words().filter_map(word => Card.from_name(word))
}

fn move_line(move: Move) -> Text { "move {move.from.name()} {move.to.name()}\n" }

// The sculptor makes one move a turn while the other passes, and makes the last two in one turn.
// Returns the answer to the last.
pub fn sculpt(sculptor: Str, other: Str, moves: [Move]) -> Text {
  for move in moves[..moves.size - 2] {
    expect not send(sculptor, "{move_line(move)}done\n").contains("Refused")
    _ = send(other, "done\n")
  }

  _ = send(sculptor, move_line(moves[moves.size - 2]))
  answer = send(sculptor, move_line(moves[moves.size - 1]))
  _ = heard_by(other)
  answer
}

pub const bot_hint = "Nobody else is here yet. Type bot to add a computer player.\n"

pub const dismissal = "You missed two turns in a row. Goodbye.\n"

pub fn runs_out(name: Str, next: Str, allowance: Int = 3) -> Text {
  "{name} ran out of time.\n"
    + "It's {next}'s turn. A claim may have {allowance} cubes out of place.\n"
}
