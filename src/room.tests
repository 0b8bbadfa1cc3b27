import /test/helpers/people
import ./grid { Cell }

const noon = MonotonicTime.distant_past() + 12h

fn Room.playing(self) -> read Game { @game() else panic("there's no game") }

test "someone who never reads is cut off, and the others miss nothing" {
  var room = new()
  room.join("ann")
  room.join("bob")
  for _ in 0..2_000 {
    room.join("cy")
    room.leave("cy", noon)
    output = room.take_output("ann")
    expect output.text.ends_with("cy left.\n") and not output.is_last
  }

  output = room.take_output("bob")
  expect output.is_last and output.text.ends_with("\nYou fell too far behind. Goodbye.\n")
  expect output.text.size < outbox.max_size + 100
}

// Plays as a beginner would. It claims a card if it can, and otherwise looks for a move from an x
// to an o of its nearest card, or failing that makes any move.
fn beginners_action(playing: Game, edit rng: random.Rng) -> Action {
  card = playing.current().hand.min_by(held => playing.out_of_place(held)) else panic("no cards")
  if playing.is_close_enough(card) { return :claim_card(card) }
  if playing.moves_left == 0 { return :done }

  fit = playing.best_fit(card)
  wanted = card.shape().cubes.filter_map(cube => fit.place(cube))
  var moves = List<Move>()
  for from in playing.clay.cubes {
    for to in grid.every_cell() {
      if playing.clay.cubes.any(cube => are_neighbors(cube, to)) { moves.push(Move { from, to }) }
    }
  }

  rng.shuffle(edit moves)
  moves.sort_by(move => (wanted.has(move.from), not wanted.has(move.to)))
  people.first_move_or_pass(playing.clay, moves)
}

fn are_neighbors(a: Cell, b: Cell) -> Bool {
  (a.x - b.x).abs() + (a.y - b.y).abs() + (a.z - b.z).abs() == 1
}

test "beginners finish a game, and nobody is told of another's card until it's claimed" {
  player_count = each(1..=max_players)
  var rng = random.new(player_count), room = new()
  for i in 0..player_count { room.join("p{i}") }
  room.act("p0", :start(300), noon, edit rng)

  var actions = 0
  while copy room.game() is some(playing) {
    for player in playing.players {
      room.act(player.name, :look, noon, edit rng)
      room.act(player.name, :hand, noon, edit rng)
      told = room.take_output(player.name).text
      expect player.hand.all(card => told.contains(card.name))
      for other in playing.players {
        if other.name != player.name { expect not other.hand.any(card => told.contains(card.name)) }
      }

      expect not told.contains("Refused")
    }

    room.act(playing.current().name, beginners_action(playing, edit rng), noon, edit rng)
    actions += 1
    expect actions < 80 * player_count  // That's forty rounds.
  }

  expect room.take_output("p0").text.ends_with("! Type start to play again.\n")
  room.act("p0", :start(300), noon, edit rng)
  expect room.playing().clay == lump.doughnut()
}

type Person = Int where 0 <= it < 5
type Step = join(Person) | leave(Person) | drop(Person, u8) | act(Person, Action)

test "whatever people do, the players are just those in the room" (steps: List<Step>) {
  var rng = random.new(1), room = new()
  for step in steps {
    match step {
      :join(person) => room.join("p{person}") catch _ {}
      :drop(person, number) => if room.seats.names().has("p{person}") {
        room.act("p{person}", :drop_bot("easybot-{number}"), noon, edit rng)
      }
      :leave(person) => if room.seats.names().has("p{person}") { room.leave("p{person}", noon) }
      :act(person, action) => {
        if room.seats.names().has("p{person}") { room.act("p{person}", action, noon, edit rng) }
      }
    }

    expect room.seats.taken.size <= max_players
      and Set.of(room.seats.names()).size == room.seats.taken.size
    expect room.is_empty() or room.seats.names().any(name => name.starts_with("p"))
    if room.game() is some(playing) {
      expect playing.players.map(player => player.name).sorted() == room.seats.names().sorted()
    }
  }
}
