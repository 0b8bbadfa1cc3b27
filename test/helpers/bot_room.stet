// A room of the built server in which three hard computer players play on and on, while its one
// person only passes.
import ./served { Client }

const person = "cy"

pub type BotRoom { client: Client }

pub fn open(number: Int) -> BotRoom { BotRoom { client: served.join("room{number}", person) } }

pub fn BotRoom.start(self) { @client.send("{"bot hard\n".repeat(3)}start\n") }

// Returns the next line that the person reads, once they've passed or started again if it's time
// to.
pub fn BotRoom.next_line(edit self) -> Text {
  line = @client.next_line()
  if is_persons_turn(line) { @client.send("done\n") }
  if is_win(line) { @client.send("start\n") }
  line
}

pub fn is_persons_turn(line: Str) -> Bool { line.starts_with("It's {person}'s turn") }

pub fn is_win(line: Str) -> Bool { line.contains(" wins, ") }
