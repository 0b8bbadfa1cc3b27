import ./command

// Sends each line, and lets the other tasks run in between.
fn Member.play(self, lines: [Str]) {
  for line in lines {
    _ = tasks.sleep(1ms)
    some(:act(action)) = command.parse(line) else panic("not an action")
    @act(action)
  }
}

// The lines that tell everyone in a room who moved, who left and whose turn it is.
fn Member.events(self) -> List<Text> {
  output = @take_output()
  output.text.lines()
    .filter(
      line => line.starts_with("It's ")
        or line.contains(" moved ")
        or line.ends_with(" left.") and not line.starts_with("You")
    )
    .map(line => copy line)
}

test "while players race and one leaves, all hear one story, in which turns are kept"
    with Lobby = new() {
  ann = join("studio", "ann")
  bob = join("studio", "bob")
  simulate(
    only: [],
    () => tasks.all(
      () => ann.play(["move 4b2 5c3", "move 4e2 5d3", "move 4b6 5c5"]),
      () => bob.play(["move 4b2 3c3", "done", "move 4e6 3c5"]),
      () => {
        cy = join("studio", "cy")
        cy.act(:start(300))
        cy.play(["move 4e2 3d3"])
      },
    ),
  )

  events = ann.events()
  expect bob.events() == events and events.has("cy left.")

  var turn = "", moves = 0
  for event in events {
    match event.words().list() {
      ["It's", name, ..] => {
        turn = name.trim_suffix("'s")
        moves = 0
      }
      [name, "moved", ..] => {
        moves += 1
        expect name == turn and moves <= 2
      }
      else => expect event == "cy left."
    }
  }
}
