import ./alarms { keep_time }
import ./bot
import ./command
import ./turn_clock

// Sends each line, and lets the other tasks run in between.
fn Member.play(self, lines: [Str]) {
  for line in lines {
    _ = tasks.sleep(1ms)
    some(:act(action)) = command.parse(line) else panic("not an action")
    @act(action)
  }
}

// The lines that tell everyone in a room who moved, who left and whose turn it is.
fn Member.events(self) -> List<Text> {
  output = @take_output()
  output.text.lines()
    .filter(
      line => line.starts_with("It's ")
        or line.contains(" moved ")
        or line.ends_with(" left.") and not line.starts_with("You")
    )
    .map(line => copy line)
}

test "while players race and one leaves, all hear one story, in which turns are kept"
    with Lobby = new() {
  ann = join("studio", "ann")
  bob = join("studio", "bob")
  simulate(
    only: [],
    () => tasks.all(
      () => ann.play(["move 4b2 5c3", "move 4e2 5d3", "move 4b6 5c5"]),
      () => bob.play(["move 4b2 3c3", "done", "move 4e6 3c5"]),
      () => {
        cy = join("studio", "cy")
        cy.act(:start(300))
        cy.play(["move 4e2 3d3"])
      },
    ),
  )

  events = ann.events()
  expect bob.events() == events and events.has("cy left.")

  var turn = "", moves = 0
  for event in events {
    match event.words().list() {
      ["It's", name, ..] => {
        turn = name.trim_suffix("'s")
        moves = 0
      }
      [name, "moved", ..] => {
        moves += 1
        expect name == turn and moves <= 2
      }
      else => expect event == "cy left."
    }
  }
}

// Seats ann and bob at a game, and returns them in the order of play.
pub fn start_timed_game(
  room_name: Str = "studio",
  seconds: turn_clock.TurnSeconds = 10,
) -> (Member, Member) {
  ann = join(room_name, "ann")
  bob = join(room_name, "bob")
  ann.act(:start(seconds))
  _ = bob.take_output()
  if ann.take_output().text.contains("It's ann's turn") { (ann, bob) } else { (bob, ann) }
}

// Lets time pass with the server running, but with no alarm rung.
pub fn pass_time(time: Duration) {
  tasks.cancel_when(() => { _ = tasks.sleep(time) }, running_time.keep_ticking)
}

test "a play that comes after its turn's time is refused, even if no alarm has rung"
    with Lobby = new() {
  (first, _second) = start_timed_game()
  pass_time(10s)
  first.play([each("move 4b2 5c3", "claim mug", "done")])
  told = first.take_output().text
  expect told.starts_with("{first.name} ran out of time.\n")
  expect told.ends_with("Refused: it isn't your turn.\n")
}

test "a dismissed member can't act for their namesake, and leaves nothing behind"
    with Lobby = new() {
  (first, second) = start_timed_game()
  pass_time(10s)
  second.act(:done)
  pass_time(10s)
  first.act(:done)
  drop(second)

  heir = join("studio", first.name)
  heir.act(:start(10))
  _ = heir.take_output()
  first.play(["hand", "done"])
  last = first.take_output()
  expect last.is_last and last.text.ends_with("You missed two turns in a row. Goodbye.\n")
  drop(first)
  expect not heir.has_output()
  drop(heir)

  expect shared_state.read(
    Lobby,
    rooms => rooms.by_name.is_empty()
      and rooms.member_ids.is_empty()
      and rooms.dismissed.is_empty()
      and newcomers.is_empty(rooms.newcomers),
  )
}

test "when a pass and a question race the clock, the turn ends just once" with Lobby = new() {
  (first, second) = start_timed_game()
  simulate(
    only: [],
    () => tasks.cancel_when(() => {
      _ = tasks.sleep(each(9_998ms, 9_999ms, 10s))
      tasks.all(() => first.play(["done"]), () => second.play(["hand"]))
      _ = tasks.sleep(5s)
    }, keep_time),
  )

  // Either the pass was in time, or the clock ended the turn and the pass was refused.
  told = first.take_output().text
  expect told.count("It's {second.name}'s turn") == 1
  expect told.count("ran out of time") == told.count("Refused: it isn't your turn")
  expect not told.contains("{second.name} ran out of time")
}

test "when the last person leaves as a computer player acts, nothing is left" with Lobby = new() {
  simulate(
    only: [],
    () => tasks.cancel_when(() => {
      ann = join("studio", "ann")
      ann.play(["bot", "start", "done"])
      _ = tasks.sleep(bot.pause + each(-1ms, 0s, 1ms))
      drop(ann)
      _ = tasks.sleep(5s)
    }, keep_time),
  )

  expect shared_state.read(Lobby, rooms => rooms.by_name.is_empty() and rooms.member_ids.is_empty())
}

test "when undos race each other and the clock, a move is taken back once at most, by its maker"
    with Lobby = new() {
  (first, second) = start_timed_game()
  first.play(["move 4b2 5c3"])
  simulate(
    only: [],
    () => tasks.cancel_when(() => {
      _ = tasks.sleep(each(9_996ms, 9_997ms, 9_998ms, 10s))
      tasks.all(() => first.play(["undo", "undo"]), () => second.play(["undo", "undo"]))
      _ = tasks.sleep(5s)
    }, keep_time),
  )

  // Either the undo was in time, or the move stands.
  (in_turn, later) = second.take_output().text.cut_text("{first.name} ran out of time.")
  undos = in_turn.count(" took back ")
  expect undos <= 1 and undos == in_turn.count("{first.name} took back 4b2 to 5c3.")
  expect later?.contains(" took back ") == false
  expect first.take_output().text.count("Refused") == 2 - undos
  second.act(:look)
  expect second.take_output().text.contains("slice 5") == (undos == 0)
}

test "a server that's kept from its alarms by work hasn't stalled" with Lobby = new() {
  (first, second) = start_timed_game()
  for _ in 0..7 {
    _ = tasks.sleep(1.5s)
    second.act(:look)
  }

  expect first.take_output().text.starts_with("{first.name} ran out of time.\n")
}
