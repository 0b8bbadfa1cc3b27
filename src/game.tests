import /test/helpers/clays { from_to }

// Ann is to play, and then Bob and Cy.
fn three_players(take clay: Lump = lump.doughnut()) -> Game {
  players = [
    Player { name: "ann", hand: [:key, :mug, :pipe] },
    Player { name: "bob", hand: [:ring, :needle, :chair] },
    Player { name: "cy", hand: [:bell, :basket, :frame] },
  ]
  Game { clay, players: copy players[..] }
}

fn Game.pass_turns(edit self, count: Int) {
  for _ in 0..count { @end_turn(@current().name) }
}

test "everyone is dealt a card of each difficulty, and no card is dealt twice" (seed: Int) {
  var rng = random.new(seed)
  names: List<Text> = ["ann", "bob", "cy", "di"]
  game = deal(names, edit rng)
  expect game.players.map(player => player.name).sorted() == names
  expect game.players.all(player => player.hand.map(card => card.difficulty) == Difficulty.all)
  expect Set.of(game.players.flat_map(player => player.hand)).size == 12
}

test "a turn is two moves, and a refused move isn't one of them" {
  var game = three_players()
  expect game.move("bob", from_to("4b2", "5e5")) fails Foul.not_your_turn
  expect game.end_turn("bob") fails Foul.not_your_turn
  expect game.move("ann", from_to("4b2", "7g7")) fails lump.BadMove.placing(:not_one_piece)
  expect game == three_players()

  game.move("ann", from_to("4b2", "5e5"))
  expect game.current().name == "ann" and game.moves_left == 1
  game.move("ann", from_to("4e2", "5e4"))
  expect game.current().name == "bob" and game.moves_left == 2
}

// A pipe with three or four cubes taken off its end, and stuck on in a line.
const three_off = "###... ###... ###...\n#.#### #.#... #.#...\n###... ###... ......"
const four_off = "###.... ###.... ###....\n#.##### #.#.... #......\n###.... ###.... ......."

test "a claim needs the turn, the card, and at most three cubes out of place" {
  var game = three_players(clays.of_drawing(four_off))
  expect game.claim_card("ann", :pipe) fails Foul.too_far(4)

  game = three_players(clays.of_drawing(three_off))
  expect game.claim_card("bob", :pipe) fails Foul.not_your_turn
  expect game.claim_card("ann", :chair) fails Foul.not_your_card
  game.claim_card("ann", :pipe)
  expect game.players[0] == Player { name: "ann", hand: [:key, :mug], claimed: [:pipe] }
  expect game.current().name == "bob" and game.winner() is none

  expect game.claim_card("bob", :pipe) fails Foul.not_your_card
  game.pass_turns(2)
  expect game.claim_card("ann", :pipe) fails Foul.not_your_card
}

test "a player who can claim after two moves keeps the turn, but gets no third" {
  var game = three_players(clays.of_drawing(four_off))
  game.move("ann", from_to("1g2", "3c2"))
  game.move("ann", from_to("1f2", "3c3"))
  expect game.move("ann", from_to("1e2", "3b3")) fails Foul.no_moves_left
  game.claim_card("ann", :pipe)
  expect game.current().name == "bob" and game.moves_left == 2
}

test "a player keeps the turn after two moves if the clay is close to a card that they don't hold" {
  var game = three_players(clays.of_drawing(four_off))
  game.players[0].hand = [:key, :mug, :anchor]
  game.move("ann", from_to("1g2", "3c2"))
  game.move("ann", from_to("1f2", "3c3"))
  expect game.claim_card("ann", :pipe) fails Foul.not_your_card
  game.end_turn("ann")
  expect game.current().name == "bob" and game.moves_left == 2
}

test "the allowance grows every second round up to eight, and a claim resets it" {
  var game = three_players()
  game.pass_turns(5)
  expect game.allowance == 3
  game.pass_turns(1)
  expect game.allowance == 4
  game.pass_turns(600)
  expect game.allowance == 8
  expect game.claim_card("ann", :mug) fails Foul.too_far(10)
  game.claim_card("ann", :key)
  expect game.allowance == 3
}

test "the allowance doesn't take one round for two when players leave" {
  var game = three_players()
  game.pass_turns(2)
  game.remove("ann")
  game.remove("bob")
  game.end_turn("cy")
  expect game.allowance == 3
}

type Seat = Int where 0 <= it < max_players
type TurnCount = Int where 0 <= it <= 9

// Some turns go by, and then someone leaves.
data Stretch { turns: TurnCount, leaver: Seat }

test "whoever leaves and when, the allowance grows once everyone has had two turns" (
  stretches: List<Stretch>,
) {
  var rng = random.new(1), game = deal(["ann", "bob", "cy", "di"], edit rng)
  var turns_at_allowance = Map<(Text, Int), Int>()
  for stretch in stretches {
    for _ in 0..stretch.turns {
      before = game.allowance
      turns_at_allowance.increment((game.current().name, before))
      game.pass_turns(1)
      is_due =
        game.players.all(player => (turns_at_allowance.get((player.name, before)) else 0) >= 2)
      expect game.allowance == if is_due { min(before + 1, 8) } else { before }
    }

    if game.players.size > 1 {
      game.remove(game.players[stretch.leaver % game.players.size].name)
    }
  }
}

test "the second claim wins" {
  var game = three_players(Card.mug.shape())
  game.claim_card("ann", :mug)
  game.pass_turns(2 + 30)
  expect game.winner() is none
  game.claim_card("ann", :pipe)
  expect game.winner()?.name == "ann"
}

test "when a player leaves, only their own turn is cut short" {
  turn = each(0..3)
  leaver = each(0..3)
  var game = three_players()
  names = game.players.map(player => player.name)
  game.pass_turns(turn)
  game.move(names[turn], from_to("4b2", "5e5"))
  game.remove(names[leaver])
  if leaver == turn {
    expect game.current().name == names[(turn + 1) % 3] and game.moves_left == 2
  } else {
    expect game.current().name == names[turn] and game.moves_left == 1
  }
}

test "a player takes back their own moves, last first, and has them to make again" {
  var game = three_players(clays.of_drawing(four_off))
  start = copy game.clay
  game.move("ann", from_to("1g2", "3c2"))
  midway = copy game.clay
  game.move("ann", from_to("1f2", "3c3"))
  expect game.undo("bob") fails Foul.nothing_to_undo

  expect game.undo("ann").move == from_to("1f2", "3c3")
  expect game.clay == midway and game.moves_left == 1
  expect game.undo("ann").move == from_to("1g2", "3c2")
  expect game.clay.cubes.keys() == start.cubes.keys() and game.moves_left == 2
  expect game.undo("ann") fails Foul.nothing_to_undo
  expect game.players.map(player => player.undos_left) == [1, 3, 3]
}

test "a player's three undos have to last the whole game" {
  var game = three_players()
  for _ in 0..3 {
    game.move("ann", from_to("4b2", "5c3"))
    _ = game.undo("ann")
    game.pass_turns(3)
  }

  game.move("ann", from_to("4b2", "5c3"))
  before = copy game
  expect game.undo("ann") fails Foul.no_undos_left
  expect game == before
}

test "however a turn ends, nobody can take back its moves, then or later" {
  var game = three_players()
  ending = each("move", "pass", "claim", "leave")
  if ending == "claim" { game.pass_turns(30) }
  game.move("ann", from_to("4b2", "5c3"))
  match ending {
    "move" => game.move("ann", from_to("4e2", "5d3"))
    "pass" => game.end_turn("ann")
    "claim" => game.claim_card("ann", :key)
    else => game.remove("ann")
  }

  for _ in 0..3 {
    before = copy game
    for name in ["ann", "bob", "cy"] { expect game.undo(name) fails Foul.nothing_to_undo }
    expect game == before
    game.pass_turns(1)
  }
}

test "someone else's leaving doesn't cost a player their undo" {
  var game = three_players()
  game.pass_turns(1)
  game.move("bob", from_to("4b2", "5c3"))
  game.remove(each("ann", "cy"))
  _ = game.undo("bob")
  expect game.clay == lump.doughnut() and game.current().undos_left == 2
}
