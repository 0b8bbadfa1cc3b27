// The lines that a player can send.

pub type Command = look | quit

// A line that isn't a command. `advice` never repeats the line, which could hold anything.
pub data BadCommand { advice: Text }

// Returns none for a blank line. Case and extra spaces don't matter.
pub fn parse(line: [u8]) -> Command? {
  text = line.utf8_lossy().lower_ascii()
  match text.words().list() {
    [] => none
    ["look"] => :look
    ["quit"] => :quit
    else => fail BadCommand { advice: "that isn't a command" }
  }
}
