// What the server says, in words.
part proofs/wording

import ./cards { Card, Difficulty }
import ./form { Flaw }
import ./game { Foul, Game, Player, undos_per_game }
import ./lump { BadMove, Move }
import ./picture
import ./room { Refusal }

pub const welcome = """
  Welcome to Doughnut into Mug.
  Type join ROOM NAME to meet other players, or help to learn how to play.

  """

pub const help = """
  You share a doughnut of 24 clay cubes, and each of you holds three secret cards.
  On your turn, move one or two cubes along the surface. When the clay is close
  enough to one of your cards, turned and shifted any way, claim it. The first to
  claim two cards wins.

  The clay has to stay in one piece, with one hole and no sealed hollow, even
  while a cube is lifted. It may not be pinched, with cubes or air meeting at just
  an edge or a corner. So to bend a thin part, first fill in the bend.

  If you mistype a move, undo takes it back, and you have it to make again. You
  may do that three times in a game. A move stands once its turn has ended, and
  your second move usually ends it.

  With two or more people, each turn may take 300 seconds, or what start sets. If
  that's 60 or more, you're warned when 30 are left. When time runs out, your turn
  ends as if you'd typed done. If two of your turns in a row run out with no cube
  moved, you're disconnected and out of the game. A move that you took back still
  shows that you're there.

  Between games, anyone in a room may add computer players, up to four seats in
  all. They play by your rules, and can't see your cards. One leaves a full room
  to make way for a person, and all of them go when the last person does.

  The slices are stacked in order. Cell 4b2 is in slice 4, column b and row 2.

    join ROOM NAME   enter a room, which is made if it's new
    bot easy         add a computer player, as plain bot does
    bot hard         add a stronger one
    drop NAME        remove a computer player, as in: drop easybot-1
    start            deal the cards to the one to four players in the room
    start SECONDS    the same, with 10 to 1800 seconds for each turn
    look             show the clay, the score and whose turn it is
    hand             show how far the clay is from each of your cards
    fit CARD         lay a card over the clay, to see what to move where
    move FROM TO     move a cube, as in: move 4b2 5c3
    undo             take back your last move of this turn
    claim CARD       claim a card, which ends your turn
    done             end your turn
    cards            list the deck
    card CARD        show a card's shape
    help             show this
    quit             leave

  """

pub fn refused(reason: Str) -> Text { "Refused: {reason}.\n" }

pub fn room_refusal(refusal: Refusal) -> Text {
  refused(match refusal {
    :name_taken => "someone in that room has that name"
    :room_full => "that room is full"
    :game_under_way => "a game is under way in that room"
    :no_such_bot => "name a computer player that's in this room, as in: drop easybot-1"
    :no_game => "there's no game yet. Type start when everyone is here"
  })
}

pub fn foul(committed: Foul) -> Text {
  refused(match committed {
    :not_your_turn => "it isn't your turn"
    :no_moves_left => "you have no moves left. Claim a card, or type done"
    :not_your_card => "you don't hold that card"
    :too_far(out_of_place) => "even at its best fit, {out_of_place} cubes are out of place"
    :nothing_to_undo => "you have no move to take back. A move stands once its turn has ended"
    :no_undos_left => "you've taken back {undos_per_game} moves, which is all that a game allows"
  })
}

pub fn bad_move(move: BadMove) -> Text {
  refused(match move {
    :no_cube => "there's no cube there to move"
    :occupied => "there's already a cube where it would go"
    :lifting(flaw) => "lifting that cube would {harm_of_lifting(flaw)}"
    :placing(flaw) => "setting it down there would {harm_of_placing(flaw)}"
  })
}

table harm_of_lifting(flaw: Flaw) -> Str {
  :not_one_piece => "break the clay apart"
  :hollow        => "leave a sealed hollow"
  :pinch         => "pinch the clay at an edge or a corner"
  :no_hole       => "break the hole open"
  :extra_hole    => "make a second hole"
}

table harm_of_placing(flaw: Flaw) -> Str {
  :not_one_piece => "leave it loose. It has to share a face with the clay"
  :hollow        => "seal a hollow"
  :pinch         => "pinch the clay at an edge or a corner"
  :no_hole       => "close the hole"
  :extra_hole    => "make a second hole"
}

pub fn joined(name: Str, everyone: [Text]) -> Text {
  "{name} joined. In the room: {everyone.join(", ")}.\n"
}

pub fn left(name: Str) -> Text { "{name} left.\n" }

pub const bot_hint = "Nobody else is here yet. Type bot to add a computer player.\n"

pub const too_busy =
  refused("too many players are coming and going in this room. Try again in a moment")

pub const still_waiting = "That room is busy, so you're waiting in line to join it.\n"

pub fn deck() -> Text {
  var text = ""
  for difficulty in Difficulty.all {
    names = Card.all.filter(card => card.difficulty == difficulty).map(card => card.name)
    text.add("{difficulty.name}: {names.join(", ")}\n")
  }

  text
}

pub fn card_face(card: Card) -> Text { "The {card.name}:\n{picture.of_cubes(card.shape().cubes)}" }

pub fn started(game: Game, name: Str) -> Text {
  order = game.players.map(player => player.name).join(", ")
  "{name} started a game. The order of play: {order}.\n{picture.of_cubes(game.clay.cubes)}"
    + "Type fit CARD to see how to get closer to a card.\n"
}

pub fn turn_length(seconds: Int) -> Text { "Each turn may take {seconds} seconds.\n" }

pub fn overview(game: Game) -> Text {
  scores = game.players.map(player => score(player.name, player.claimed))
  picture.of_cubes(game.clay.cubes) + scores.join("") + whose_turn(game)
}

fn score(name: Str, claimed: [Card]) -> Text { "{name} has claimed {card_list(claimed)}.\n" }

pub fn whose_turn(game: Game) -> Text {
  "It's {game.current().name}'s turn. A claim may have {game.allowance} cubes out of place.\n"
}

// This is secret, so it's only for the player who is named.
pub fn hand(game: Game, name: Str) -> Text {
  player = game.players.first_where(each => each.name == name) else panic("no such player")
  standings(game, player.hand)
}

fn standings(game: Game, held: [Card]) -> Text {
  counts = held.map(card => "{card.name} {game.out_of_place(card)}")
  "Your cards, with cubes out of place: {counts.join(", ")}.\n"
}

// This is secret too, and only for the player whose turn it is.
pub fn prompt(game: Game) -> Text { hand(game, game.current().name) + choices(game) }

fn choices(game: Game) -> Text {
  var text = "You have {game.moves_left.with_noun("move", "moves")} left."
  for card in game.current().hand {
    if game.is_close_enough(card) { text.add(" You can claim the {card.name}!") }
  }

  if game.moves_left == 0 { text.add(" Type done to end your turn.") }
  text + "\n"
}

// Anyone may try any card, so this says nothing about who holds it.
pub fn comparison(game: Game, card: Card) -> Text {
  fit = game.best_fit(card)
  shape = card.shape().cubes.keys()
  var text =
    "The {card.name} at its best fit, with {cubes(game.out_of_place(card))} out of place:\n"
  text.add(picture.overlay(game.clay.cubes, Set.of(fit.wanted(shape))))
  text.add("# fits, x is out of place, and o is where a cube is wanted.\n")

  outside = fit.count_outside(shape)
  if outside > 0 { text.add("It sticks out of the grid by {cubes(outside)}.\n") }
  text
}

pub fn moved(game: Game, name: Str, move: Move) -> Text {
  "{name} moved {from_and_to(move)}.\n{picture.after_move(game.clay.cubes, move.to)}"
}

pub fn took_back(game: Game, name: Str, move: Move) -> Text {
  "{name} took back {from_and_to(move)}.\n{picture.after_move(game.clay.cubes, move.from)}"
}

fn from_and_to(move: Move) -> Text { "{move.from.name()} to {move.to.name()}" }

pub fn claimed(game: Game, name: Str, card: Card) -> Text {
  "{name} claimed the {card.name}, with {cubes(game.out_of_place(card))} out of place!\n"
}

pub fn won(winner: Player) -> Text {
  "{winner.name} wins, with {card_list(winner.claimed)}! Type start to play again.\n"
}

fn cubes(count: Int) -> Text { count.with_noun("cube", "cubes") }

fn card_list(claimed: [Card]) -> Text {
  if claimed.is_empty() { return "nothing" }
  claimed.map(card => "the {card.name}").join(" and ")
}
