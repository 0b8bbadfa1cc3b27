// Turns, moves and `fit`.
import tasks
import server/scenarios
import ../main { with_server }
import ./helpers { heard_by, hears_nothing, join, send, start_game }

test "the first game in README.md goes as it's shown" with scenarios {
  with_server(() => {
    told = send("ann", "join studio ann\nstart\nfit mug\nmove 4b2 3a3\nmove 4c2 3b3\n")
    expect told.contains("""
      The mug at its best fit, with 10 cubes out of place:
        slice 3            slice 4
        a b c d e f g      a b c d e f g
      1 . . . . . . .    1 . . . . . . .
      2 . . . . . . .    2 . x x x x . .
      3 o o o . . . .    3 # # # # # # .
      4 o o o . . . .    4 # x o . x # .
      5 o o o . . . .    5 # # # # # # .
      6 . . . . . . .    6 . x x x x . .
      7 . . . . . . .    7 . . . . . . .
      # fits, x is out of place, and o is where a cube is wanted.
      ann moved 4b2 to 3a3.
      """)
    expect told.contains("ann moved 4c2 to 3b3.") and told.ends_with("You have 2 moves left.\n")
  })
}

test "players take turns, and both see each move" with scenarios {
  with_server(() => {
    (first, second) = start_game().pair()
    expect send(second, "move 4b2 5c3\n") == "Refused: it isn't your turn.\n"
    expect send(first, "move 4b2 5c3\n").ends_with("You have 1 move left.\n")

    seen = heard_by(second)
    expect seen.starts_with("{first} moved 4b2 to 5c3.\n")
    expect seen.contains("3 # # # # # # .    3 . . @ . . . .\n")

    turn = "It's {second}'s turn. A claim may have 3 cubes out of place.\n"
    expect send(first, "move 4e2 5d3\n").ends_with(turn)
    expect heard_by(second).ends_with("You have 2 moves left.\n")
    expect send(second, "done\n").starts_with("It's {first}'s turn.")
  })
}

test "a refusal is explained to that player alone, and changes nothing" with scenarios {
  with_server(() => {
    (first, second) = start_game().pair()
    before = send(first, "look\n")
    for (line, reason) in [
      ("move 1a1 5c3", "there's no cube there to move"),
      ("move 4b2 4c2", "there's already a cube where it would go"),
      ("move 4b2 7g7", "setting it down there would leave it loose"),
      ("move 4b3 5c5", "lifting that cube would pinch the clay"),
      ("move 4b2 8c3", "a cell is a slice, a column and a row"),
      ("move 4b2", "give two cells"),
      ("claim", "name one card"),
      ("start", "a game is under way"),
    ] {
      expect send(first, "{line}\n").starts_with("Refused: {reason}")
    }

    expect send(first, "look\n") == before
    expect hears_nothing(second)
    expect join("studio", "cy") == "Refused: a game is under way in that room.\n"
  })
}

test "a move that would spoil the clay's form is refused, with the harm that it would do"
    with scenarios {
  with_server(() => {
    (earlier, refused, harm) = each(
      ("move 4b2 4c4", "move 4e2 4d4", "setting it down there would close the hole"),
      ("", "move 4b4 4c4", "setting it down there would make a second hole"),
      ("", "move 4c3 4c4", "setting it down there would pinch the clay at an edge or a corner"),
      ("move 4b4 4a6", "move 4a4 5c3", "lifting that cube would break the hole open"),
      ("move 4e6 3e5", "move 4e5 5c3", "lifting that cube would break the clay apart"),
      ("move 4e2 4c4", "move 4b4 5c3", "lifting that cube would make a second hole"),
    )

    _ = start_game(["ann"])
    expect not send("ann", "{earlier}\n").contains("Refused")
    before = send("ann", "look\n")
    expect send("ann", "{refused}\n") == "Refused: {harm}.\n"
    expect send("ann", "look\n") == before
  })
}

test "when both players send three moves at once, nobody makes more than two" with scenarios {
  with_server(() => {
    (first, second) = start_game().pair()
    names = [first, second]
    lines = [
      "move 4b2 5c3\nmove 4e2 5d3\nmove 4b6 5c5\n",
      "move 4b2 3c3\nmove 4e2 3d3\nmove 4e6 3c5\n",
    ]
    _ = simulate(only: [], () => tasks.map_index(2, i => send(names[i], lines[i])))
    _ = heard_by(first)
    clay = send(first, "look\n")
    expect clay.count("#") == 24

    // The first player's two moves were made, and 4b6 hasn't moved.
    expect clay.contains("3 . . # # . . .") and clay.contains("6 . # # #")
  })
}

test "fit shows one player which cubes to move where" with scenarios {
  with_server(() => {
    (first, second) = start_game().pair()
    lines = send(second, "fit padlock\n").lines()
    expect lines[0] == "The padlock at its best fit, with 8 cubes out of place:"

    rows = lines.filter(line => line[0].is_digit()).join("")
    expect rows.count("#") == 16 and rows.count("x") == 8 and rows.count("o") == 8
    expect hears_nothing(first)
  })
}

test "fit says when a card sticks out of the grid, and draws the rest" with scenarios {
  with_server(() => {
    (first, _) = start_game().pair()

    // The key's tip and its last tooth lie just past column g.
    expect send(first, "fit key\n") == """
      The key at its best fit, with 8 cubes out of place:
        slice 4
        a b c d e f g
      1 . . . . . . .
      2 . # # # x . .
      3 x # # # x x .
      4 x # . o # # o
      5 x # # # x # .
      6 . # # # x o .
      7 . . . . . o .
      # fits, x is out of place, and o is where a cube is wanted.
      It sticks out of the grid by 4 cubes.

      """
  })
}
