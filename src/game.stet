// The rules of one game: hands, turns and claims.
part proofs/game

import random
import ./cards { Card, Difficulty }
import ./fit { Fit }
import ./grid { Shift }
import ./lump { Lump, Move, cube_count }
import ./rotation { Rotation }

pub const max_players = 4  // The deck has four cards of each difficulty.
pub const moves_per_turn = 2
pub const cards_to_win = 2
pub const undos_per_game = 3

// The allowance is how many cubes may be out of place in a claim. Players who pull toward different
// cards can hold the clay between them, so it grows while nobody claims. Stopping it at 6 would let
// some games drag.
pub const least_allowance = 3
pub const most_allowance = 8
pub const rounds_to_loosen = 2

pub type Allowance = Int where least_allowance <= it <= most_allowance
pub type MovesLeft = Int where 0 <= it <= moves_per_turn
pub type UndosLeft = Int where 0 <= it <= undos_per_game

pub data Player {
  name: Text,
  hand: List<Card>,
  claimed: List<Card> = [],
  undos_left: UndosLeft = undos_per_game,
}

pub data MadeMove { move: Move, clay_before: Lump }

pub type Game {
  pub readonly clay: Lump,
  pub readonly players: List<Player>,  // in the order of their turns
  pub readonly turn: Size = 0,
  pub readonly moves_left: MovesLeft = moves_per_turn,
  pub readonly moves_made: List<MadeMove> = [],  // in this turn, and not taken back
  pub readonly has_moved: Bool = false,          // in this turn, even if that was taken back
  pub readonly allowance: Allowance = least_allowance,

  // Whose turns have ended since the last claim, or since the allowance last grew. A mere count
  // wouldn't say how many rounds that is, once someone has left.
  turns_without_claim: List<Text> = [],
}
  claim @turn < @players.size

  // An undo gives back only a move that this turn has used, so no turn has more than its two.
  claim @moves_made.size + @moves_left == moves_per_turn
  claim @has_moved or @moves_left == moves_per_turn
  claim lead_to(@moves_made, @clay)

// Each move was allowed, and made the clay that the next began with. The last made this clay.
spec fn lead_to(moves: [MadeMove], clay: Lump) -> Bool {
  opaque
  every i, made in moves {
    after = if i + 1 < moves.size { moves[i + 1].clay_before } else { clay }
    made.clay_before.allows(made.move) and after.is_after_move(made.clay_before, made.move)
  }
}

pub type Foul =
  | not_your_turn
  | no_moves_left
  | not_your_card
  | too_far(out_of_place: Int)
  | nothing_to_undo
  | no_undos_left

// The two games differ at most in the cards that other players hold.
pub spec fn Game.looks_like(self, other: Game, viewer: Str) -> Bool {
  identical(@clay, other.clay)
    and @turn == other.turn
    and @moves_left == other.moves_left
    and identical(@moves_made, other.moves_made)
    and @has_moved == other.has_moved
    and @allowance == other.allowance
    and @turns_without_claim == other.turns_without_claim
    and @players.size == other.players.size
    and every i, player in @players {
      player.name == other.players[i].name
        and player.claimed == other.players[i].claimed
        and player.undos_left == other.players[i].undos_left
        and (player.name != viewer or player.hand == other.players[i].hand)
    }
}

// Seats the players in a random order, and deals each of them one card of each difficulty.
pub fn deal(names: [Text], edit rng: random.Rng) -> Game {
  require 1 <= names.size <= max_players
  claim every player in result.players { player.claimed.is_empty() }
  claim every player in result.players { player.undos_left == undos_per_game }
  claim not result.has_moved

  var players = names.map(name => Player { name, hand: [] })
  rng.shuffle(edit players)
  for difficulty in Difficulty.all {
    var pile = Card.all.filter(card => card.difficulty == difficulty)
    rng.shuffle(edit pile)
    for i, edit player in players { player.hand.push(pile[i]) }
  }

  Game { clay: lump.doughnut(), players }
}

pub fn Game.current(self) -> read Player { @players[@turn] }

pub fn Game.winner(self) -> read Player? {
  claim (result is none) == every player in @players { player.claimed.size < cards_to_win }
  claim if result is some(player) { @players.has(player) and player.claimed.size >= cards_to_win }

  @players.first_where(player => player.claimed.size >= cards_to_win)
}

pub fn Game.best_fit(self, card: Card) -> Fit { fit.best(@clay.cubes, card.shape().cubes.keys()) }

pub fn Game.out_of_place(self, card: Card) -> Int { cube_count - @best_fit(card).matched }

pub fn Game.is_close_enough(self, card: Card) -> Bool {
  claim result == can_be_laid_close(@clay, card, @allowance)

  @out_of_place(card) <= @allowance
}

// Some rotation and shift of the card leaves no more cubes out of place than are allowed.
pub spec fn can_be_laid_close(clay: Lump, card: Card, allowance: Int) -> Bool {
  any turning: Rotation {
    any shift: Shift {
      cube_count - fit.overlap(clay.cubes, card.shape().cubes.keys(), turning, shift) <= allowance
    }
  }
}

spec fn is_close_to_a_card(clay: Lump, allowance: Int) -> Bool {
  any card: Card { can_be_laid_close(clay, card, allowance) }
}

// The next player is to play, and has all of their moves.
spec fn Game.is_next_turn(self, before: Game) -> Bool {
  @turn == (before.turn + 1) % before.players.size
    and @moves_left == moves_per_turn
    and not @has_moved
}

// One more turn has gone by without a claim. The allowance loosens by one, unless someone who is
// still playing hasn't yet had enough such turns.
spec fn Game.is_after_turn_without_claim(self, before: Game) -> Bool {
  opaque
  ended = before.turns_without_claim + [before.current().name]
  if any player in before.players { ended.count(name => name == player.name) < rounds_to_loosen } {
    @turns_without_claim == ended and @allowance == before.allowance
  } else {
    @turns_without_claim.is_empty() and @allowance == min(before.allowance + 1, most_allowance)
  }
}

// That one cube has moved, and everyone has kept their cards. It used up one of the turn's moves,
// or else passed the turn on.
pub spec fn Game.is_after_move(self, before: Game, move: Move) -> Bool {
  opaque
  @clay.is_after_move(before.clay, move)
    and @players == before.players
    and if before.moves_left > 1 or is_close_to_a_card(@clay, before.allowance) {
      identical(@moves_made, before.moves_made + [MadeMove { move, clay_before: before.clay }])
        and @moves_left == before.moves_left - 1
        and identical(self, Game {
          ..before,
          clay: @clay,
          moves_left: @moves_left,
          moves_made: @moves_made,
          has_moved: true,
        })
    } else {
      @is_next_turn(before) and @is_after_turn_without_claim(before)
    }
}

// The last move ends the turn, unless the clay is now close enough to a card. That's any card in
// the deck, since everyone sees whose turn it is, and mustn't learn from that who holds what.
pub fn Game.move(edit self, name: Str, move: Move) {
  claim succeeds
    == ((old self).current().name == name and old @moves_left > 0 and (old @clay).allows(move))

  // A refused move changes nothing, and costs nothing.
  claim if fails { identical(self, old self) }
  claim if succeeds { @is_after_move(old self, move) }

  @check_turn(name)
  if @moves_left == 0 { fail Foul.no_moves_left }
  clay_before = copy @clay
  @clay.move(move)
  @moves_made.push(MadeMove { move, clay_before })
  @moves_left -= 1
  @has_moved = true
  if @moves_left == 0 and not Card.all.any(card => @is_close_enough(card)) {
    @end_turn_without_claim()
  }
}

// The clay is just as it was before the last move, which the player has to make again. It cost them
// one undo, and nothing else has changed.
pub spec fn Game.is_after_undo(self, before: Game) -> Bool {
  opaque
  player = before.current()
  before.moves_made.last() is some(last)
    and identical(@clay, last.clay_before)
    and identical(@moves_made, before.moves_made[..before.moves_made.size - 1])
    and @moves_left == before.moves_left + 1
    and @players.size == before.players.size
    and @players[before.turn].undos_left == player.undos_left - 1
    and @players[before.turn] == Player { ..player, undos_left: @players[before.turn].undos_left }
    and (every i, other in before.players { i == before.turn or @players[i] == other })
    and identical(self, Game {
      ..before,
      clay: @clay,
      players: @players,
      moves_left: @moves_left,
      moves_made: @moves_made,
    })
}

// Takes back the player's last move, and returns it. A move stands once its turn has ended, since
// putting its cube back would then be a move out of turn, or a third cube in a later one.
pub fn Game.undo(edit self, name: Str) -> MadeMove {
  claim succeeds
    == ((old self).current().name == name
      and old @moves_left < moves_per_turn
      and (old self).current().undos_left > 0)
  claim if fails { identical(self, old self) }
  claim if succeeds {
    @is_after_undo(old self) and identical((old @moves_made).last(), some(result))
  }

  // Just that cube goes back, by a way that keeps the clay's form while it's lifted.
  claim if succeeds {
    (old @clay).is_after_move(@clay, result.move) and @clay.allows(result.move)
  }

  if @current().name != name or @moves_made.is_empty() { fail Foul.nothing_to_undo }
  if @current().undos_left == 0 { fail Foul.no_undos_left }

  last = @moves_made.remove(@moves_made.size - 1)
  @clay = last.clay_before
  @moves_left += 1
  @players[@turn].undos_left -= 1
  last
}

// A move and then its undo leave the clay exactly as it was, and cost the turn nothing.
pub proof fn undo_reverses_move(before: Game, moved: Game, undone: Game, move: Move) {
  require moved.is_after_move(before, move), undone.is_after_undo(moved)

  claim identical(undone.clay, before.clay)
  claim undone.turn == before.turn and undone.moves_left == before.moves_left
  claim identical(undone.moves_made, before.moves_made)
}

// That card, and no other, has gone from its holder's hand to the cards that they've claimed. It
// cost nobody else anything, ended the turn and set the allowance back.
pub spec fn Game.is_after_claim(self, before: Game, card: Card) -> Bool {
  opaque
  holder = before.current()
  @players.size == before.players.size
    and @players[before.turn].name == holder.name
    and @players[before.turn].claimed == holder.claimed + [card]
    and @players[before.turn].undos_left == holder.undos_left
    and holder.hand.find(card) is some(at)
    and @players[before.turn].hand == holder.hand.without(at)
    and (every i, player in before.players { i == before.turn or @players[i] == player })
    and identical(@clay, before.clay)
    and @is_next_turn(before)
    and @allowance == least_allowance
    and @turns_without_claim.is_empty()
}

pub fn Game.claim_card(edit self, name: Str, card: Card) {
  claim succeeds
    == ((old self).current().name == name
      and (old self).current().hand.has(card)
      and can_be_laid_close(old @clay, card, old @allowance))
  claim if fails { identical(self, old self) }
  claim if succeeds { @is_after_claim(old self, card) }

  @check_turn(name)
  at = @current().hand.find(card) else fail Foul.not_your_card
  if not @is_close_enough(card) { fail Foul.too_far(@out_of_place(card)) }

  edit player = @players[@turn]
  player.claimed.push(player.hand.remove(at))
  @allowance = least_allowance
  @turns_without_claim.clear()
  @next_turn()
}

pub spec fn Game.is_after_pass(self, before: Game) -> Bool {
  @is_next_turn(before)
    and @is_after_turn_without_claim(before)
    and identical(@clay, before.clay)
    and @players == before.players
}

pub fn Game.end_turn(edit self, name: Str) {
  claim succeeds == ((old self).current().name == name)
  claim if fails { identical(self, old self) }
  claim if succeeds { @is_after_pass(old self) }

  @check_turn(name)
  @end_turn_without_claim()
}

// Takes a player out, with their cards. A game can't lose its last player, so drop it instead.
pub fn Game.remove(edit self, name: Str) {
  require @players.size > 1

  // The others keep their cards and their order, and the clay and the allowance stay as they are.
  claim (old @players).find_where(player => player.name == name) is some(seat)
    and @players == (old @players).without(seat)
  claim identical(self, Game {
    ..old self,
    players: @players,
    turn: @turn,
    moves_left: @moves_left,
    moves_made: @moves_made,
    has_moved: @has_moved,
  })

  // If it was the leaver's turn, the next player gets a whole one.
  claim if (old @players).find_where(player => player.name == name) == old @turn {
    @current() == (old @players)[(old @turn + 1) % (old @players).size]
      and @moves_left == moves_per_turn
      and not @has_moved
  }

  // Someone else's leaving doesn't take my turn away, or give me more moves.
  claim if (old self).current().name != name {
    @current() == (old self).current()
      and @moves_left == old @moves_left
      and identical(@moves_made, old @moves_made)
      and @has_moved == old @has_moved
  }

  at = @players.find_where(player => player.name == name) else panic("no such player")
  if at == @turn { @reset_moves() }
  _ = @players.remove(at)
  if at < @turn { @turn -= 1 }
  if @turn == @players.size { @turn = 0 }
}

fn Game.check_turn(self, name: Str) {
  if @current().name != name { fail Foul.not_your_turn }
}

fn Game.end_turn_without_claim(edit self) {
  @turns_without_claim.push(@current().name)
  if @players.all(
    player => @turns_without_claim.count(name => name == player.name) >= rounds_to_loosen
  ) {
    @turns_without_claim.clear()
    if @allowance < most_allowance { @allowance += 1 }
  }

  @next_turn()
}

fn Game.next_turn(edit self) {
  @turn = (@turn + 1) % @players.size
  @reset_moves()
}

fn Game.reset_moves(edit self) {
  @moves_left = moves_per_turn
  @moves_made.clear()
  @has_moved = false
}
