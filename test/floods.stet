// Floods two rooms of the built server with news, while someone in each reads 10 KB a second.
import exec
import tasks
import ./helpers/served { Client }

const flood_time = 20s

fn main() {
  server = served.start()
  until = Clock.monotonic() + flood_time
  tasks.all(() => flood_with_bots(until), () => flood_with_visits(until))
  _ = exec.stop(server, :term, 10s)
}

// This panics if the client has been disconnected.
fn read_slowly(edit client: Client) -> Text {
  line = client.next_line()
  _ = tasks.sleep(100us * (line.size + 1))
  line
}

fn flood_with_bots(until: MonotonicTime) {
  var ann = served.join("studio", "ann")
  bob = served.join("studio", "bob")
  tasks.all(
    () => {
      while Clock.monotonic() < until { _ = read_slowly(edit ann) }
      ann.send("start\n")
      while not read_slowly(edit ann).starts_with("ann started a game.") {}
      if Clock.monotonic() > until + 10s { panic("the game was slow to start") }
    },
    () => {
      while Clock.monotonic() < until + 1s { bob.send("bot\ndrop easybot-1\n".repeat(100)) }
      bob.send("quit\n")
    },
    () => {
      while bob.connection.next() is not none {}
    },
  )
}

fn flood_with_visits(until: MonotonicTime) {
  var ann = served.join("attic", "ann"), heard = List<Text>()
  (_, visits) = tasks.all(
    () => {
      while heard.last() != "bob joined. In the room: ann, bob." {
        heard.push(read_slowly(edit ann))
      }
    },
    () => {
      counts = tasks.map(["cy", "di"], name => visit_over_and_over(name, until))
      _ = served.join("attic", "bob")
      counts.sum()
    },
  )

  joins = heard.count(line => line.contains(" joined. "))
  leaves = heard.count(line => line.ends_with(" left."))
  Console.print("of {visits} visits, ann heard {joins - 1} begin and {leaves} end")
  if joins != visits + 1 or leaves != visits { panic("news was lost") }
}

// Returns how many visits there were. One that's refused is a panic.
fn visit_over_and_over(name: Str, until: MonotonicTime) -> Int {
  var visits = 0
  while Clock.monotonic() < until {
    var client = served.connect()
    client.send("join attic {name}\nquit\n")
    _ = client.line_with("{name} joined.")
    while client.connection.next() is not none {}
    visits += 1
  }

  visits
}
