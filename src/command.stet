// The lines that a player can send.
import ./cards { Card }

pub type Command = help | cards | card(Card) | look | quit

// A line that isn't a command. `advice` never repeats the line, which could hold anything.
pub data BadCommand { advice: Text }

// Returns none for a blank line. Case and extra spaces don't matter.
pub fn parse(line: [u8]) -> Command? {
  text = line.utf8_lossy().lower_ascii()
  match text.words().list() {
    [] => none
    ["help"] => :help
    ["cards"] => :cards
    ["card", name] => :card(parse_card(name))
    ["look"] => :look
    ["quit"] => :quit
    else => fail BadCommand { advice: "that isn't a command. Type help to see them" }
  }
}

fn parse_card(name: Str) -> Card {
  Card.from_name(name)
    else fail BadCommand { advice: "there's no such card. Type cards to see them" }
}
