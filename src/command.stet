// The lines that a player can send.
import ./bot { Level }
import ./cards { Card }
import ./grid { Cell }
import ./lump { Move }
import ./turn_clock { TurnSeconds, least_seconds, most_seconds, usual_seconds }

const max_name_size = 16

pub type Command =
  | help
  | cards
  | card(Card)
  | join(room_name: Text, name: Text)
  | act(Action)
  | quit

// What can only be done in a room.
pub type Action =
  | add_bot(Level)
  | drop_bot(name: Text)
  | start(TurnSeconds)
  | look
  | hand
  | fit(Card)
  | move(Move)
  | undo
  | claim_card(Card)
  | done

// A line that isn't a command. `advice` never repeats the line, which could hold anything.
pub data BadCommand { advice: Text }

// Returns none for a blank line. Case and extra spaces don't matter.
pub fn parse(line: [u8]) -> Command? {
  text = line.utf8_lossy().lower_ascii()
  match text.words().list() {
    [] => none
    ["help"] => :help
    ["cards"] => :cards
    ["card", name] => :card(parse_card(name))
    ["join", room_name, name] => :join(parse_name(room_name), parse_name(name))
    ["join", ..] => fail BadCommand { advice: "give a room and your name, as in: join studio ann" }
    ["bot"] => :act(:add_bot(:easy))
    ["bot", word] if Level.from_name(word) is some(level) => :act(:add_bot(level))
    ["bot", ..] => fail BadCommand { advice: "a computer player is easy or hard, as in: bot hard" }
    ["drop", name] => :act(:drop_bot(name))
    ["drop", ..] => fail BadCommand { advice: "name one computer player, as in: drop easybot-1" }
    ["start"] => :act(:start(usual_seconds))
    ["start", word] if parse_seconds(word) is some(seconds) => :act(:start(seconds))
    ["start", ..] => fail BadCommand {
      advice: "a turn may take from {least_seconds} to {most_seconds} seconds, as in: start 60",
    }
    ["look"] => :act(:look)
    ["hand"] => :act(:hand)
    ["fit", name] => :act(:fit(parse_card(name)))
    ["move", from, to] => :act(:move(Move { from: parse_cell(from), to: parse_cell(to) }))
    ["move", ..] => fail BadCommand { advice: "give two cells, as in: move 4b2 5c3" }
    ["undo"] => :act(:undo)
    ["undo", ..] => fail BadCommand { advice: "type undo by itself, to take back your last move" }
    ["claim", name] => :act(:claim_card(parse_card(name)))
    ["card" | "fit" | "claim", ..] => fail BadCommand {
      advice: "name one card. Type cards to see them",
    }
    ["done"] => :act(:done)
    ["quit"] => :quit
    else => fail BadCommand { advice: "that isn't a command. Type help to see them" }
  }
}

// Others see a name, so it mustn't be able to pass for a message or to control their terminals.
fn parse_name(name: Str) -> Text {
  if name.size > max_name_size or not name.bytes.all(byte => byte is 'a'..='z' | '0'..='9') {
    fail BadCommand { advice: "a name is up to {max_name_size} letters (a to z) and digits" }
  }

  name
}

fn parse_seconds(word: Str) -> TurnSeconds? { TurnSeconds.of(try word.to_u64()) }

fn parse_cell(name: Str) -> Cell {
  Cell.from_name(name)
    else fail BadCommand { advice: "a cell is a slice, a column and a row, from 1a1 to 7g7" }
}

fn parse_card(name: Str) -> Card {
  Card.from_name(name)
    else fail BadCommand { advice: "there's no such card. Type cards to see them" }
}
