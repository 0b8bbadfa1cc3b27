import /test/helpers/clays { from_to }
import ./grid { Cell }
import ./recipes

const noon = MonotonicTime.distant_past() + 12h

fn Room.playing(self) -> read Game { @game() else panic("there's no game") }

test "someone who never reads is cut off, and the others miss nothing" {
  var room = new()
  room.join("ann")
  room.join("bob")
  for _ in 0..2_000 {
    room.join("cy")
    room.leave("cy", noon)
    output = room.take_output("ann")
    expect output.text.ends_with("cy left.\n") and not output.is_last
  }

  output = room.take_output("bob")
  expect output.is_last and output.text.ends_with("\nYou fell too far behind. Goodbye.\n")
  expect output.text.size < outbox.max_size + 100
}

// Plays as a beginner would. It claims a card if it can, and otherwise looks for a move from an x
// to an o of its nearest card, or failing that makes any move.
fn beginners_action(playing: Game, edit rng: random.Rng) -> Action {
  card = playing.current().hand.min_by(held => playing.out_of_place(held)) else panic("no cards")
  if playing.is_close_enough(card) { return :claim_card(card) }
  if playing.moves_left == 0 { return :done }

  fit = playing.best_fit(card)
  wanted = card.shape().cubes.filter_map(cube => fit.place(cube))
  var moves = List<Move>()
  for from in playing.clay.cubes {
    for to in grid.every_cell() {
      if playing.clay.cubes.any(cube => are_neighbors(cube, to)) { moves.push(Move { from, to }) }
    }
  }

  rng.shuffle(edit moves)
  moves.sort_by(move => (wanted.has(move.from), not wanted.has(move.to)))
  for move in moves {
    var clay = copy playing.clay
    clay.move(move) catch _ { continue }
    return :move(move)
  }

  :done
}

fn are_neighbors(a: Cell, b: Cell) -> Bool {
  (a.x - b.x).abs() + (a.y - b.y).abs() + (a.z - b.z).abs() == 1
}

test "beginners finish a game, and nobody is told of another's card until it's claimed" {
  player_count = each(1..=max_players)
  var rng = random.new(player_count), room = new()
  for i in 0..player_count { room.join("p{i}") }
  room.act("p0", :start(300), noon, edit rng)

  var actions = 0
  while copy room.game() is some(playing) {
    for player in playing.players {
      room.act(player.name, :look, noon, edit rng)
      room.act(player.name, :hand, noon, edit rng)
      told = room.take_output(player.name).text
      expect player.hand.all(card => told.contains(card.name))
      for other in playing.players {
        if other.name != player.name { expect not other.hand.any(card => told.contains(card.name)) }
      }

      expect not told.contains("Refused")
    }

    room.act(playing.current().name, beginners_action(playing, edit rng), noon, edit rng)
    actions += 1
    expect actions < 80 * player_count  // That's forty rounds.
  }

  expect room.take_output("p0").text.ends_with("! Type start to play again.\n")
  room.act("p0", :start(300), noon, edit rng)
  expect room.playing().clay == lump.doughnut()
}

type Person = Int where 0 <= it < 5
type Step = join(Person) | leave(Person) | drop(Person, u8) | act(Person, Action)

test "whatever people do, the players are just those in the room" (steps: List<Step>) {
  var rng = random.new(1), room = new()
  for step in steps {
    match step {
      :join(person) => room.join("p{person}") catch _ {}
      :drop(person, number) => if room.seats.names().has("p{person}") {
        room.act("p{person}", :drop_bot("easybot-{number}"), noon, edit rng)
      }
      :leave(person) => if room.seats.names().has("p{person}") { room.leave("p{person}", noon) }
      :act(person, action) => {
        if room.seats.names().has("p{person}") { room.act("p{person}", action, noon, edit rng) }
      }
    }

    expect room.seats.taken.size <= max_players
      and Set.of(room.seats.names()).size == room.seats.taken.size
    expect room.is_empty() or room.seats.names().any(name => name.starts_with("p"))
    if room.game() is some(playing) {
      expect playing.players.map(player => player.name).sorted() == room.seats.names().sorted()
    }
  }
}

// The clock as the ticket words it, counting down a second at a time.
type Countdown {
  line_up: List<Text>,  // The first of them is to play.
  seconds: Int,
  left: Int,
  cubes_moved: Int = 0,
  taken_back: Int = 0,  // how many of those
  undos_used: Map<Text, Int> = Map(),
  misses: Map<Text, Int> = Map(),
}

fn Countdown.end_turn(edit self, is_missed: Bool) {
  name = @line_up.remove(0)
  @misses[name] = if is_missed { (@misses.get(name) else 0) + 1 } else { 0 }
  if @misses.get(name) != 2 { @line_up.push(name) }
  @left = @seconds
  @cubes_moved = 0
  @taken_back = 0
}

// Returns whether the move is taken back.
fn Countdown.undo(edit self, name: Str) -> Bool {
  if name != @line_up[0] or @taken_back == @cubes_moved or @undos_used.get(name) == 3 {
    return false
  }

  @taken_back += 1
  @undos_used.increment(name)
  true
}

// Returns what this second has to tell the player whose turn it was.
fn Countdown.tick(edit self) -> List<Text> {
  if @line_up.size == 1 { return [] }
  @left -= 1
  if @left == 30 and @seconds >= 60 { return ["You have 30 seconds left."] }
  if @left > 0 { return [] }

  name = copy @line_up[0]
  @end_turn(@cubes_moved == 0)
  if @line_up.has(name) { return ["{name} ran out of time."] }
  ["{name} ran out of time.", "You missed two turns in a row. Goodbye."]
}

type Deed = looks | moves | undoes | passes | leaves
type Delay = Int where 0 <= it <= 130
type Place = Int where 0 <= it < max_players

// After some seconds, the player at that place in the line does something.
data Event { delay: Delay, place: Place, deed: Deed }
type Events = List<Event> where it.size <= 12

test "whatever players do and when, the clock agrees with a countdown" (events: Events) {
  seconds = each(10, 59, 60)
  var rng = random.new(1), room = new(), now = noon
  for i in 0..max_players { room.join("p{i}") }
  room.act("p0", :start(seconds), now, edit rng)
  var model = Countdown {
    line_up: room.playing().players.map(each => each.name),
    seconds,
    left: seconds,
  }

  for event in events {
    for _ in 0..event.delay * seconds / 60 {
      now += 1s
      for name in room.seats.names() { _ = room.take_output(name) }
      playing = copy model.line_up[0]
      expected = model.tick()
      expect (room.clock_alarm() == now) == not expected.is_empty()

      dismissed = room.run_clock(now)
      for name in room.seats.names() {
        told = room.take_output(name).text
        expect told.lines()
            .filter(line => ["seconds", "time", "missed"].any(word => line.contains(word)))
            .map(line => copy line)
          == expected.filter(line => name == playing or not line.starts_with("You"))
      }

      if dismissed is some(name) { room.leave(name, now) }
    }

    place = event.place % model.line_up.size
    name = copy model.line_up[place]
    match event.deed {
      :looks => room.act(name, :look, now, edit rng)
      :moves => {
        // One cube goes out and back. Whether that ends the turn is no concern of the clock.
        (out, back) = (from_to("4b2", "5c3"), from_to("5c3", "4b2"))
        is_home = room.playing().clay.cubes.has(out.from)
        room.act(name, :move(if is_home { out } else { back }), now, edit rng)
        if place == 0 { model.cubes_moved += 1 }
        if place == 0 and room.playing().moves_left == 2 { model.end_turn(false) }
      }
      :undoes => {
        _ = room.take_output(name)
        room.act(name, :undo, now, edit rng)
        expect room.take_output(name).text.starts_with("{name} took back") == model.undo(name)
      }
      :passes => {
        room.act(name, :done, now, edit rng)
        if place == 0 { model.end_turn(false) }
      }
      :leaves => {
        if model.line_up.size == 1 { return }
        room.leave(name, now)
        if place == 0 { model.end_turn(false) }
        model.line_up.retain(each => each != name)
      }
    }

    expect room.playing().current().name == model.line_up[0]
    expect room.seats.names().sorted() == model.line_up.sorted()
  }
}

fn room_with_bots(people: [Str], levels: [Level], edit rng: random.Rng) -> Room {
  var room = new()
  for name in people { room.join(name) }
  for level in levels { room.act(people[0], :add_bot(level), noon, edit rng) }
  room.act(people[0], :start(10), noon, edit rng)
  room
}

test "computer players finish a game, act only when their alarm rings, and name no card early" {
  levels: [Level; 3] = each([:easy, :easy, :easy], [:easy, :hard, :hard], [:hard, :hard, :hard])
  var rng = random.new(1), room = room_with_bots(["ann"], levels, edit rng), now = noon
  while copy room.game() is some(playing) {
    told = room.take_output("ann").text
    for player in playing.players {
      if player.name != "ann" { expect not player.hand.any(card => told.contains(card.name)) }
    }

    before = copy room
    if playing.current().name == "ann" {
      room.run_bot(now + 1h, edit rng)
      expect room == before and room.bot_alarm() is none and room.clock_alarm() is none
      room.act("ann", :done, now, edit rng)
      continue
    }

    alarm = room.bot_alarm() else panic("no alarm is set")
    room.run_bot(alarm - 1ms, edit rng)
    expect room == before and 500ms <= alarm - now <= 1500ms
    now = alarm
    room.run_bot(now, edit rng)
    expect room.game() != before.game() and now < noon + 10m
  }

  expect room.take_output("ann").text.ends_with("! Type start to play again.\n")
}

test "a computer player keeps to its plan through other players' turns" {
  var followed = 0
  for seed in 0..8 {
    var rng = random.new(seed), room = room_with_bots(["ann"], [:hard], edit rng), now = noon

    // The frame is a thin ring, which it takes several moves to draw in.
    for move in recipes.moves_to(:frame) {
      name = copy room.playing().current().name
      for action in [Action.move(move), :done] { room.act(name, action, now, edit rng) }
    }

    while copy room.game() is some(playing) {
      planned = room.seats.bot_named("hardbot-1")?.plan.next_move(playing.clay)
      _ = room.take_output("ann")
      now += 1s
      room.act("ann", :done, now, edit rng)
      room.run_bot(now, edit rng)
      told = room.take_output("ann").text
      if planned is some(move) and told.contains(" moved ") {
        expect told.contains("hardbot-1 moved {move.from.name()} to {move.to.name()}.")
        followed += 1
      }

      expect now < noon + 2m
    }
  }

  expect followed > 0
}

test "a server that's overloaded doesn't put a computer player out" {
  var rng = random.new(1), room = room_with_bots(["ann", "bob"], [:easy], edit rng), now = noon
  for _ in 0..9 {
    name = copy room.playing().current().name
    if name == "easybot-1" {
      now += 10s
      expect room.run_clock(now) is none
    } else {
      room.act(name, :done, now, edit rng)
    }
  }

  expect room.take_output("ann").text.count("easybot-1 ran out of time.") == 3
}
