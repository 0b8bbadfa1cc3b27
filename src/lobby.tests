import ./command

// Sends each line, and lets the other tasks run in between.
fn Member.play(self, lines: [Str]) {
  for line in lines {
    _ = tasks.sleep(1ms)
    some(:act(action)) = command.parse(line) else panic("not an action")
    @act(action)
  }
}

// The lines that tell everyone in a room who moved, who left and whose turn it is.
fn Member.events(self) -> List<Text> {
  output = @take_output()
  output.text.lines()
    .filter(
      line => line.starts_with("It's ")
        or line.contains(" moved ")
        or line.ends_with(" left.") and not line.starts_with("You")
    )
    .map(line => copy line)
}

test "while players race and one leaves, all hear one story, in which turns are kept"
    with Lobby = new() {
  ann = join("studio", "ann")
  bob = join("studio", "bob")
  simulate(
    only: [],
    () => tasks.all(
      () => ann.play(["move 4b2 5c3", "move 4e2 5d3", "move 4b6 5c5"]),
      () => bob.play(["move 4b2 3c3", "done", "move 4e6 3c5"]),
      () => {
        cy = join("studio", "cy")
        cy.act(:start(300))
        cy.play(["move 4e2 3d3"])
      },
    ),
  )

  events = ann.events()
  expect bob.events() == events and events.has("cy left.")

  var turn = "", moves = 0
  for event in events {
    match event.words().list() {
      ["It's", name, ..] => {
        turn = name.trim_suffix("'s")
        moves = 0
      }
      [name, "moved", ..] => {
        moves += 1
        expect name == turn and moves <= 2
      }
      else => expect event == "cy left."
    }
  }
}

// Seats ann and bob at a game of 10-second turns, and returns them in the order of play.
fn start_timed_game() -> (Member, Member) {
  ann = join("studio", "ann")
  bob = join("studio", "bob")
  ann.act(:start(10))
  _ = bob.take_output()
  if ann.take_output().text.contains("It's ann's turn") { (ann, bob) } else { (bob, ann) }
}

test "what comes too late is refused, even if no alarm has rung" with Lobby = new() {
  (first, _second) = start_timed_game()
  _ = tasks.sleep(10s)
  first.play([each("move 4b2 5c3", "claim mug", "done")])
  told = first.take_output().text
  expect told.starts_with("{first.name} ran out of time.\n")
  expect told.ends_with("Refused: it isn't your turn.\n")
}

test "a dismissed member can't act for their namesake, and leaves nothing behind"
    with Lobby = new() {
  (first, second) = start_timed_game()
  _ = tasks.sleep(10s)
  second.act(:done)
  _ = tasks.sleep(10s)
  first.act(:done)
  drop(second)

  heir = join("studio", first.name)
  heir.act(:start(10))
  _ = heir.take_output()
  first.play(["hand", "done"])
  last = first.take_output()
  expect last.is_last and last.text.ends_with("You missed two turns in a row. Goodbye.\n")
  drop(first)
  expect not heir.has_output()
  drop(heir)

  expect shared_state.read(
    Lobby,
    rooms => rooms.by_name.is_empty()
      and rooms.member_ids.is_empty()
      and rooms.dismissed.is_empty(),
  )
}
