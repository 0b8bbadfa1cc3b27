// Taking back a move.
import server/scenarios { write_bytes }
import ../main { with_server }
import ../recipes
import ./helpers {
  cards_in, connect, dismissal, heard_by, hears_nothing, join, runs_out, sculpt, send, start_game,
}

const there_and_back = "move 4b2 5c3\nundo\n"

const nothing_to_undo =
  "Refused: you have no move to take back. A move stands once its turn has ended.\n"

fn took_back_4b2(name: Str) -> Text {
  """
    {name} took back 4b2 to 5c3.
      slice 4
      a b c d e f g
    1 . . . . . . .
    2 . @ # # # . .
    3 # # # # # # .
    4 # # . . # # .
    5 # # # # # # .
    6 . # # # # . .
    7 . . . . . . .

    """
}

test "undo returns the cube, and the cards stand as they did" with scenarios {
  with_server(() => {
    _ = start_game(["ann"])
    hand = send("ann", "hand\n")
    _ = send("ann", "move 4b2 5c3\n")
    expect send("ann", "undo\n") == "{took_back_4b2("ann")}{hand}You have 2 moves left.\n"
  })
}

test "others see an undo but not the cards, and the move can be made again" with scenarios {
  with_server(() => {
    (first, second) = start_game().pair()
    _ = send(first, "move 4b2 5c3\n")
    _ = heard_by(second)
    expect send(first, "UNDO\n").starts_with(took_back_4b2(first))
    expect heard_by(second) == took_back_4b2(first)
    expect send(first, "move 4b2 5c3\n").ends_with("You have 1 move left.\n")
    expect send(first, "move 4e2 5d3\n").contains("It's {second}'s turn.")
  })
}

test "undo needs a game, a move of one's own, and no other words" with scenarios {
  with_server(() => {
    connect("cy")
    expect send("cy", "undo\n").starts_with("Refused: join a room first")
    _ = join("attic", "cy")
    expect send("cy", "undo\n").starts_with("Refused: there's no game yet")

    (first, second) = start_game().pair()
    for name in [first, second] { expect send(name, "undo\n") == nothing_to_undo }
    _ = send(first, "move 4b2 5c3\n")
    _ = heard_by(second)
    expect send(first, "undo 5c3\n")
      == "Refused: type undo by itself, to take back your last move.\n"
    expect send(second, "undo\n") == nothing_to_undo
    expect hears_nothing(first) and hears_nothing(second)
    expect send(first, "look\n").contains("3 # # # # # # .    3 . . # . . . .\n")
    expect send(first, "undo\n").starts_with(took_back_4b2(first))
    expect send(first, "undo\n") == nothing_to_undo
  })
}

test "each player has three undos in each game, and a refusal isn't one of them" with scenarios {
  with_server(() => {
    (first, second) = start_game().pair()
    expect send(first, "undo\n") == nothing_to_undo
    for _ in 0..3 {
      expect send(first, there_and_back).contains(took_back_4b2(first))
    }

    expect send(first, "move 4b2 5c3\n").ends_with("You have 1 move left.\n")
    _ = heard_by(second)
    expect send(first, "undo\n")
      == "Refused: you've taken back 3 moves, which is all that a game allows.\n"
    expect hears_nothing(second)
    expect send(first, "look\n").contains("3 # # # # # # .    3 . . # . . . .\n")
    _ = send(first, "done\n")
    expect send(second, "move 4e2 5d3\nundo\n").contains("{second} took back 4e2 to 5d3.\n")

    // The second player wins, and they start again.
    [easy, medium, _] = cards_in(send(second, "hand\n")) else panic("a hand has three cards")
    _ = send(second, "move 5c3 4b2\ndone\n")
    for (card, moves) in [
      (easy, recipes.moves_to(easy)),
      (medium, recipes.moves_from(easy) + recipes.moves_to(medium)),
    ] {
      _ = send(first, "done\n")
      _ = sculpt(second, first, moves)
      _ = send(second, "claim {card.name}\n")
    }

    expect send(second, "undo\n").starts_with("Refused: there's no game yet")
    _ = send(second, "start\ndone\n")  // If they aren't first, the pass is refused.
    expect send(first, there_and_back.repeat(4)).count(took_back_4b2(first)) == 3
  })
}

test "both moves can be taken back while the turn lasts" with scenarios {
  with_server(() => {
    _ = start_game(["ann"])
    (doughnut, _) = send("ann", "look\n").cut_text("ann")
    _ = send("ann", "done\n".repeat(10))
    expect send("ann", "move 4b2 5c3\nmove 4e2 5d3\n").contains("You have 0 moves left.")
    for (move, left) in [("4e2 to 5d3", "1 move"), ("4b2 to 5c3", "2 moves")] {
      reply = send("ann", "undo\n")
      expect reply.starts_with("ann took back {move}.\n") and reply.contains("have {left} left.")
    }

    overview = send("ann", "look\n")
    expect overview.starts_with(doughnut) and overview.contains("may have 8 cubes out of place")
  })
}

test "undo can't move a cube out of turn, or give a turn a third move" with scenarios {
  with_server(() => {
    (first, second) = start_game().pair()
    _ = send(first, "move 4b2 5c3\n{each("done", "move 4e2 5d3")}\n")
    expect send(first, "undo\n") == nothing_to_undo

    // The other player may leave the cube, move it on, or fill the cell that it came from.
    expect not send(second, "{each("", "move 5c3 5c5", "move 4e6 4b2")}\ndone\n")
      .contains("Refused")
    _ = heard_by(first)
    before = send(first, "look\n")
    expect send(first, "undo\n") == nothing_to_undo
    expect send(first, "look\n") == before
  })
}

test "a turn with a move that was taken back isn't missed, and gets no more time" with scenarios {
  with_server(() => {
    game = start_game(seconds: 10)
    (first, second) = game.pair()
    for turn in 0..3 {
      if turn == 1 {
        game.wait_until(16s)
        expect send(first, there_and_back).contains(took_back_4b2(first))
      }

      game.wait_until(11s * turn + 9s)
      _ = heard_by(second)
      expect game.news_at(11s * turn + 10s, second)
        .starts_with(runs_out(first, second, 3 + turn / 2))
      expect send(first, "undo\n").ends_with(nothing_to_undo)
      game.wait_until(11s * (turn + 1))
      expect not send(second, "done\n").contains("{first} left.")
    }

    expect game.news_at(43s, second).ends_with("\n{first} left.\n")
    last = write_bytes(first, "", 1s)
    expect last.bytes().ends_with(dismissal) and last.is_closed()
  })
}
