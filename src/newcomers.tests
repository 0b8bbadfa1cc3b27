import sim
import ./alarms { keep_time }
import ./command
import ./outbox
import ./room

pub fn is_empty(newcomers: Newcomers) -> Bool {
  newcomers.buckets.is_empty() and newcomers.queues.is_empty()
}

// Reads 10 KB a second, with no buffer on the way, and passes when it reads that its turn has come.
// It must never get even an eighth of the way to being disconnected.
fn Member.read_slowly(self) {
  while @news().wait_until(forever, () => @has_output()) {
    text = @take_output().text
    expect text.size < outbox.max_size / 8
    if tasks.sleep(100us * text.size) is not :woke { return }
    if text.contains("It's {@name}'s turn") { @act(:done) }
  }
}

table Deed   | commands: Str {
  leaves     | ""
  adds_a_bot | "bot hard"
  drops_one  | "drop hardbot-1"
  starts     | "start 1800"
  plays      | "move 4b2 5c3,undo,move 4b2 5c3,move 5c3 4b2,done"
}

// A stranger who isn't in the room tries to join it first.
fn pester(edit strangers: Map<Int, Member>, who: Int, deed: Deed) {
  if not strangers.has(who) {
    strangers[who] = lobby.join("studio", "{who}".repeat(16)) catch _ { return }
  }

  stranger = strangers.get(who) else panic("they've joined")
  for line in deed.commands.split(',') {
    if command.parse(line) is some(:act(action)) {
      stranger.act(action) catch TooBusy(_) {}
    }
  }

  _ = stranger.take_output()
  if deed is :leaves { _ = strangers.swap_remove(who) }
}

test "whatever others do over and over, someone who reads 10 KB a second keeps up"
    with Lobby = lobby.new() {
  sim.set_max_delay(0ms)
  deeds = [each(Deed.all), each(Deed.all), each(Deed.all)]
  ann = lobby.join("studio", "ann")
  tasks.cancel_when(
    () => {
      var strangers = Map<Int, Member>()
      for _ in 0..300 {
        for who, deed in deeds { pester(edit strangers, who, deed) }
        _ = tasks.sleep(5ms)
      }

      _ = tasks.sleep(5s)
    },
    () => tasks.all(() => ann.read_slowly(), keep_time),
  )
}

test "a newcomer whom the room refuses isn't counted, and is told why even if it's busy"
    with Lobby = lobby.new() {
  ann = lobby.join("studio", "ann")
  for _ in 0..50 { ann.act(:add_bot(:easy)) }
  for _ in 0..50 {
    expect lobby.join("studio", "ann") fails room.Refusal.name_taken
  }

  // So far there have been four newcomers.
  for _ in 0..36 {
    ann.act(:drop_bot("easybot-1"))
    ann.act(:add_bot(:easy))
  }

  _ = ann.take_output()
  expect lobby.join("studio", "bob") fails TooBusy {}
  expect lobby.join("studio", "ann") fails room.Refusal.name_taken
  ann.act(:add_bot(:easy))
  expect ann.take_output().text == "Refused: that room is full.\n"
  ann.act(:drop_bot("easybot-1"))
  expect ann.act(:add_bot(:easy)) fails TooBusy {}
  expect ann.take_output().text == "easybot-1 left.\n"
}
