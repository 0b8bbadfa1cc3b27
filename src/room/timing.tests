import /test/helpers/clays { from_to }

// A model of the clock's rules in README.md and NOTES.md, which counts down a second at a time. It
// shares no code with the real clock.
type Countdown {
  line_up: List<Text>,  // The first of them is to play.
  seconds: Int,
  left: Int,
  cubes_moved: Int = 0,
  taken_back: Int = 0,  // how many of those
  undos_used: Map<Text, Int> = Map(),
  misses: Map<Text, Int> = Map(),
}

fn Countdown.end_turn(edit self, is_missed: Bool) {
  name = @line_up.remove(0)
  @misses[name] = if is_missed { (@misses.get(name) else 0) + 1 } else { 0 }
  if @misses.get(name) != 2 { @line_up.push(name) }
  @left = @seconds
  @cubes_moved = 0
  @taken_back = 0
}

// Returns whether the move is taken back.
fn Countdown.undo(edit self, name: Str) -> Bool {
  if name != @line_up[0] or @taken_back == @cubes_moved or @undos_used.get(name) == 3 {
    return false
  }

  @taken_back += 1
  @undos_used.increment(name)
  true
}

// Returns what this second has to tell the player whose turn it was.
fn Countdown.tick(edit self) -> List<Text> {
  if @line_up.size == 1 { return [] }
  @left -= 1
  if @left == 30 and @seconds >= 60 { return ["You have 30 seconds left."] }
  if @left > 0 { return [] }

  name = copy @line_up[0]
  @end_turn(@cubes_moved == 0)
  if @line_up.has(name) { return ["{name} ran out of time."] }
  ["{name} ran out of time.", "You missed two turns in a row. Goodbye."]
}

type Deed = looks | moves | undoes | passes | leaves
type Delay = Int where 0 <= it <= 130
type Place = Int where 0 <= it < max_players

// After some seconds, the player at that place in the line does something.
data Event { delay: Delay, place: Place, deed: Deed }
type Events = List<Event> where it.size <= 12

test "whatever players do and when, the clock agrees with a countdown" (events: Events) {
  seconds = each(10, 59, 60)
  var rng = random.new(1), room = new(), now = noon
  for i in 0..max_players { room.join("p{i}") }
  room.act("p0", :start(seconds), now, edit rng)
  var model = Countdown {
    line_up: room.playing().players.map(each => each.name),
    seconds,
    left: seconds,
  }

  for event in events {
    for _ in 0..event.delay * seconds / 60 {
      now += 1s
      for name in room.seats.names() { _ = room.take_output(name) }
      playing = copy model.line_up[0]
      expected = model.tick()
      expect (room.clock_alarm() == now) == not expected.is_empty()

      dismissed = room.run_clock(now)
      for name in room.seats.names() {
        told = room.take_output(name).text
        expect told.lines()
            .filter(line => ["seconds", "time", "missed"].any(word => line.contains(word)))
            .map(line => copy line)
          == expected.filter(line => name == playing or not line.starts_with("You"))
      }

      if dismissed is some(name) { room.leave(name, now) }
    }

    place = event.place % model.line_up.size
    name = copy model.line_up[place]
    match event.deed {
      :looks => room.act(name, :look, now, edit rng)
      :moves => {
        // One cube goes out and back. Whether that ends the turn is no concern of the clock.
        (out, back) = (from_to("4b2", "5c3"), from_to("5c3", "4b2"))
        is_home = room.playing().clay.cubes.has(out.from)
        room.act(name, :move(if is_home { out } else { back }), now, edit rng)
        if place == 0 { model.cubes_moved += 1 }
        if place == 0 and room.playing().moves_left == 2 { model.end_turn(false) }
      }
      :undoes => {
        _ = room.take_output(name)
        room.act(name, :undo, now, edit rng)
        expect room.take_output(name).text.starts_with("{name} took back") == model.undo(name)
      }
      :passes => {
        room.act(name, :done, now, edit rng)
        if place == 0 { model.end_turn(false) }
      }
      :leaves => {
        if model.line_up.size == 1 { return }
        room.leave(name, now)
        if place == 0 { model.end_turn(false) }
        model.line_up.retain(each => each != name)
      }
    }

    expect room.playing().current().name == model.line_up[0]
    expect room.seats.names().sorted() == model.line_up.sorted()
  }
}
