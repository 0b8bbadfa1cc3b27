// What the server says, in words.
import ./cards { Card, Difficulty }
import ./picture
import ./room { JoinRefusal }

pub const welcome = """
  Welcome to Doughnut into Mug.
  Type join ROOM NAME to meet other players in a room, or help to learn how to play.

  """

pub const help = """
  Commands:
    join ROOM NAME   enter a room, which is made if it's new
    look             show the clay
    cards            list the deck
    card CARD        show a card's shape
    help             show this
    quit             leave

  """

pub fn refused(reason: Str) -> Text { "Refused: {reason}.\n" }

pub fn join_refusal(refusal: JoinRefusal) -> Text {
  refused(match refusal {
    :name_taken => "someone in that room has that name"
    :room_full => "that room is full"
  })
}

pub fn joined(name: Str, everyone: [Text]) -> Text {
  "{name} joined. In the room: {everyone.join(", ")}.\n"
}

pub fn deck() -> Text {
  var text = ""
  for difficulty in Difficulty.all {
    names = Card.all.filter(card => card.difficulty == difficulty).map(card => card.name)
    text.add("{difficulty.name}: {names.join(", ")}\n")
  }

  text
}

pub fn card_face(card: Card) -> Text { "The {card.name}:\n{picture.of_cubes(card.shape().cubes)}" }
