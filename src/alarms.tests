import sim
import ./lobby { Member, join, pass_time, start_timed_game }
import ./turn_clock

// Returns how long it is until the member hears that this player has run out of time.
fn Member.wait_for_time_out(self, name: Str) -> Duration {
  since = Clock.monotonic()
  while not @take_output().text.contains("{name} ran out of time.") {
    expect @news().wait_until(1h, () => @has_output())
  }

  Clock.monotonic() - since
}

type Offset = Int where 0 <= it <= 25_000
data Start { after_ms: Offset, seconds: turn_clock.TurnSeconds }
type Starts = List<Start> where it.size <= 6

test "each room's turn runs out on time, whenever the others began" (starts: Starts)
    with Lobby = lobby.new() {
  tasks.cancel_when(
    () => tasks.each_index(starts.size, i => {
      _ = tasks.sleep(1ms * starts[i].after_ms)
      (first, second) = start_timed_game("room{i}", starts[i].seconds)
      late_by = second.wait_for_time_out(first.name) - 1s * starts[i].seconds
      expect 0s <= late_by <= 50ms
    }),
    keep_time,
  )
}

// Starts a game, and passes until it's the computer player's turn. Returns the people.
fn wait_for_a_bot(room_name: Str, is_timed: Bool) -> List<Member> {
  var people = List<Member>()
  people.push(join(room_name, "cy"))
  if is_timed { people.push(join(room_name, "di")) }
  people[0].act(:add_bot(:easy))
  people[0].act(:start(10))
  for _ in 0..2 {
    for person in people { person.act(:done) }
  }

  _ = people[0].take_output()
  people
}

// Work takes no time here, so this counts the computer players that think while someone waits.
test "however many computer players are due, a clock waits for only a few, and they all play"
    with Lobby = lobby.new() {
  sim.set_max_delay(0ms)
  (first, second) = start_timed_game()
  pass_time(10s - bot.pause)
  are_timed = each(false, true)
  crowd = List.filled_by(each(10, 70), i => wait_for_a_bot("room{i}", are_timed))
  _ = tasks.sleep(bot.pause)
  tasks.cancel_when(() => {
    _ = second.wait_for_time_out(first.name)
    expect crowd.count(people => people[0].has_output()) <= 5
    _ = tasks.sleep(500ms)
    expect crowd.all(people => people[0].take_output().text.starts_with("easybot-1 moved "))
  }, keep_time)
}

test "a computer player whose turn is timed doesn't wait behind those whose turns aren't"
    with Lobby = lobby.new() {
  sim.set_max_delay(0ms)
  crowd = List.filled_by(20, i => wait_for_a_bot("room{i}", false))
  _ = tasks.sleep(1ms)
  timed = wait_for_a_bot("studio", true)
  _ = tasks.sleep(bot.pause)
  tasks.cancel_when(() => {
    expect timed[0].news().wait_until(1s, () => timed[0].has_output())
    expect crowd.count(people => people[0].has_output()) <= 5
  }, keep_time)
}
