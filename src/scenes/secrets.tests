// What one player can learn of another's cards.
import server/scenarios
import ../cards { Card }
import ../main { with_server }
import ../recipes
import ./helpers { cards_in, sculpt, send, start_game }

// A game of ann and bob in a room of its own: their connections, and what they were first told.
data Deal { ann: Text, bob: Text, ann_saw: Text, bobs_cards: List<Card> }

// Opens rooms until two of them start the same way for ann, though bob holds none of the same
// cards. That can't happen if a deal isn't random, or if the start tells ann about bob's cards.
fn twin_deals() -> (Deal, Deal) {
  var deals = List<Deal>()
  for number in 0..150 {
    [for_ann, for_bob] =
      start_game(room_name: "room{number}").openings.entry_list() else panic("it's a game of two")
    deal = Deal {
      ann: for_ann.key,
      bob: for_bob.key,
      ann_saw: for_ann.value,
      bobs_cards: cards_in(for_bob.value),
    }

    for other in deals {
      shares_a_card = deal.bobs_cards.any(card => other.bobs_cards.has(card))
      if other.ann_saw == deal.ann_saw and not shares_a_card { return (deal, other) }
    }

    deals.push(deal)
  }

  panic("no two games looked the same to ann")
}

// Both players try everything, in turn and out of it, and then bob leaves. Returns all that ann
// was sent.
fn what_ann_learns(deal: Deal) -> Text {
  var tries = "look\nhand\nstart\nmove 1a1 5c3\nmove 4b2 7g7\n", seen = ""
  for card in Card.all {
    tries.add("claim {card.name}\nfit {card.name}\ncard {card.name}\n")
  }

  // Whoever is to play moves a cube out or back, which leaves every card too far away.
  for lines in [tries, "move 4b2 5c3\nmove 5c3 4b2\n", tries, "done\n", tries] {
    _ = send(deal.bob, lines)
    seen.add(send(deal.ann, lines))
  }

  for _ in 0..2 {
    lines = "undo\nmove 4e6 5c5\nundo\ndone\n"
    _ = send(deal.bob, lines)
    seen.add(send(deal.ann, lines))
  }

  _ = send(deal.bob, "quit\n")
  seen + send(deal.ann, tries)
}

test "ann is sent the same bytes, whatever cards bob holds" with scenarios {
  with_server(() => {
    (one, other) = twin_deals()
    seen = what_ann_learns(one)
    expect what_ann_learns(other) == seen
    for words in ["bob moved", "bob left", "isn't your turn", "don't hold", "even at its best"] {
      expect seen.contains(words)
    }

    expect ["ann took back", "bob took back", "no move to take"].all(words => seen.contains(words))
  })
}

test "when bob sculpts a card, ann can't tell whether he holds it" with scenarios {
  with_server(() => {
    (holding, bluffing) = twin_deals()
    moves = recipes.moves_to(holding.bobs_cards[0])
    [one, other] = [holding, bluffing].map(deal => {
      _ = send(deal.ann, "done\n")  // If bob is first, this is refused.
      _ = sculpt(deal.bob, deal.ann, moves)
      send(deal.ann, "look\n")
    }) else panic("there are two deals")

    expect one == other
  })
}
