// What the server says, in words.
import ./cards { Card, Difficulty }
import ./picture

pub const help = """
  Commands:
    look        show the clay
    cards       list the deck
    card NAME   show a card's shape
    help        show this
    quit        leave

  """

pub fn refused(reason: Str) -> Text { "Refused: {reason}.\n" }

pub fn deck() -> Text {
  var text = ""
  for difficulty in Difficulty.all {
    names = Card.all.filter(card => card.difficulty == difficulty).map(card => card.name)
    text.add("{difficulty.name}: {names.join(", ")}\n")
  }

  text
}

pub fn card_face(card: Card) -> Text { "The {card.name}:\n{picture.of_cubes(card.shape().cubes)}" }
