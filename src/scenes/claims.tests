// Claiming a card, and winning.
import server/scenarios
import ../main { with_server }
import ../recipes
import ./helpers { cards_in, heard_by, join, sculpt, send, start_game }

test "a player sculpts a card and claims it, and everyone sees that" with scenarios {
  with_server(() => {
    (first, second) = start_game().pair()
    hand = cards_in(send(first, "hand\n"))
    card = hand[each(0..3)]
    line = "claim {card.name}\n"
    expect send(first, line).starts_with("Refused: even at its best fit, ")

    answer = sculpt(first, second, recipes.moves_to(card))
    expect answer.contains("You have 0 moves left.")
    expect answer.contains(" You can claim the {card.name}!")
    expect answer.ends_with(" Type done to end your turn.\n")
    expect send(second, line) == "Refused: it isn't your turn.\n"
    expect send(first, "move 1a1 1a2\n")
      == "Refused: you have no moves left. Claim a card, or type done.\n"

    (clay, _) = send(first, "look\n").cut_text(first)
    turn = "It's {second}'s turn. A claim may have 3 cubes out of place.\n"
    news = "{first} claimed the {card.name}, with 0 cubes out of place!\n{turn}"
    expect send(first, line) == news
    expect heard_by(second).starts_with(news)

    // The clay stays as it is, but the card is used up.
    scores = "{first} has claimed the {card.name}.\n{second} has claimed nothing.\n"
    expect send(second, "look\n") == "{clay}{scores}{turn}"
    expect send(second, line) == "Refused: you don't hold that card.\n"
    _ = send(second, "done\n")
    expect cards_in(heard_by(first)) == hand.filter(held => held != card)
    expect send(first, line) == "Refused: you don't hold that card.\n"
  })
}

test "the second claim wins, and the room can play again" with scenarios {
  with_server(() => {
    (first, second) = start_game().pair()
    (doughnut, _) = send(first, "look\n").cut_text(first)
    [easy, medium, _] = cards_in(send(second, "hand\n")) else panic("a hand has three cards")
    _ = send(first, "done\n")
    _ = sculpt(second, first, recipes.moves_to(easy))
    expect not send(second, "claim {easy.name}\n").contains("wins")

    _ = send(first, "done\n")
    _ = sculpt(second, first, recipes.moves_from(easy) + recipes.moves_to(medium))
    news = "{second} claimed the {medium.name}, with 0 cubes out of place!\n"
      + "{second} wins, with the {easy.name} and the {medium.name}! Type start to play again.\n"
    expect send(second, "claim {medium.name}\n") == news
    expect heard_by(first) == news
    expect send(first, "done\n").starts_with("Refused: there's no game yet")

    expect join("studio", "cy") == "cy joined. In the room: ann, bob, cy.\n"
    expect cards_in(send("cy", "start\n")).size == 3
    overview = send("cy", "look\n")
    expect overview.starts_with(doughnut) and overview.count("has claimed nothing") == 3
  })
}
