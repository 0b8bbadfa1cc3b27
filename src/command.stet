// The lines that a player can send.
import ./cards { Card }

const max_name_size = 16

pub type Command = help | cards | card(Card) | join(room_name: Text, name: Text) | look | quit

// A line that isn't a command. `advice` never repeats the line, which could hold anything.
pub data BadCommand { advice: Text }

// Returns none for a blank line. Case and extra spaces don't matter.
pub fn parse(line: [u8]) -> Command? {
  text = line.utf8_lossy().lower_ascii()
  match text.words().list() {
    [] => none
    ["help"] => :help
    ["cards"] => :cards
    ["card", name] => :card(parse_card(name))
    ["join", room_name, name] => :join(parse_name(room_name), parse_name(name))
    ["join", ..] => fail BadCommand { advice: "give a room and your name, as in: join studio ann" }
    ["look"] => :look
    ["quit"] => :quit
    else => fail BadCommand { advice: "that isn't a command. Type help to see them" }
  }
}

// Others see a name, so it mustn't be able to pass for a message or to control their terminals.
fn parse_name(name: Str) -> Text {
  if name.size > max_name_size or not name.bytes.all(byte => byte is 'a'..='z' | '0'..='9') {
    fail BadCommand { advice: "a name is up to {max_name_size} letters (a to z) and digits" }
  }

  name
}

fn parse_card(name: Str) -> Card {
  Card.from_name(name)
    else fail BadCommand { advice: "there's no such card. Type cards to see them" }
}
