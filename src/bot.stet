// How a computer player chooses what to do. It's given a View and not the Game, so it can't see
// anyone else's cards.
import random
import ./cards { Card }
import ./command { Action }
import ./fit
import ./form
import ./game { Allowance, Game, MovesLeft, can_be_laid_close, moves_per_turn }
import ./grid { Cell }
import ./lump { Lump, Move, cube_count }
import ./route { Route }

pub type Level = easy | hard
pub data Bot { level: Level, number: Int } where number >= 1

// A person's name can't have a hyphen, so it's never one of these.
pub fn Bot.name(self) -> Text { "{@level.name}bot-{@number}" }

// It waits this long before each action, so that people can follow. The rule is 0.5 to 1.5 seconds,
// and a busy server is more likely to stretch a pause than to shorten it.
pub const pause = 900ms

// This sets how often an easy one wins. test/strength.stet measures that.
const chance_to_stop_early = 0.17

// What the player whose turn it is knows.
pub data View {
  clay: Lump,
  allowance: Allowance,
  moves_left: MovesLeft,
  hand: List<Card>,
  unseen: List<Card>,  // the cards that are neither in the hand nor claimed
}

pub fn view_of(playing: Game) -> View {
  hand = playing.current().hand
  View {
    clay: playing.clay,
    allowance: playing.allowance,
    moves_left: playing.moves_left,
    hand,
    unseen: unseen_cards(hand, playing.players.map(player => player.claimed)),
  }
}

fn unseen_cards(hand: [Card], claimed: [List<Card>]) -> List<Card> {
  Card.all.filter(card => not hand.has(card) and not claimed.any(cards => cards.has(card)))
}

// The view is the same, whatever cards the other players hold.
pub proof fn view_hides_hands(a: Game, b: Game) {
  require a.looks_like(b, a.current().name)
  claim identical(view_of(a), view_of(b))

  prove a.players.map(player => player.claimed) == b.players.map(player => player.claimed)
}

// A card at its best fit, as `fit` would show it.
data Overlay { matched: Int, wanted: Set<Cell> }

fn View.lay(self, card: Card) -> Overlay {
  claim (cube_count - result.matched <= @allowance) == can_be_laid_close(@clay, card, @allowance)

  shape = card.shape().cubes.keys()
  best = fit.best(@clay.cubes, shape)
  Overlay { matched: best.matched, wanted: Set.of(best.wanted(shape)) }
}

// Claims a card if it can, and otherwise works toward the nearest in its hand. `plan` is its way
// out of a dead end, which the caller keeps from one choice to the next.
pub fn choose(level: Level, view: View, edit plan: Route, seed: Int) -> Action {
  // It only does what the rules allow, and it claims whenever it can.
  claim match result {
    :move(move) => view.moves_left > 0 and view.clay.allows(move)
    :claim_card(card) => view.hand.has(card) and can_be_laid_close(view.clay, card, view.allowance)
    :done => true
    else => false
  }

  claim every card in view.hand {
    if can_be_laid_close(view.clay, card, view.allowance) { result is :claim_card(_) }
  }

  var rng = random.new(seed)
  held = view.hand.map(card => view.lay(card))
  nearest = held.find_max_by(overlay => overlay.matched) else panic("a player always has a card")
  out_of_place = cube_count - held[nearest].matched
  if out_of_place <= view.allowance {
    plan = route.empty()
    return :claim_card(view.hand[nearest])
  }

  if view.moves_left == 0 { return :done }
  if level is :easy and view.moves_left < moves_per_turn and rng.chance(chance_to_stop_early) {
    return :done
  }

  if next_on_route(view.clay, plan) is some(move) { return :move(move) }

  wanted = held[nearest].wanted
  var moves = every_move(view.clay)
  rng.shuffle(edit moves)
  var gains = moves.filter(move => not wanted.has(move.from) and wanted.has(move.to))

  // Once the allowance can't grow, hard ones that went on thwarting each other might never finish.
  if level is :hard and view.allowance < game.most_allowance {
    pulls = pulls_on_cells(held, view.unseen.map(card => view.lay(card)), edit rng)
    gains.sort_by_int(move => (pulls.get(move.from) else 0) - (pulls.get(move.to) else 0))
  }

  if first_allowed(view.clay, gains) is some(move) { return :move(move) }

  plan = route.find(view.clay, view.hand, held[nearest].matched, edit rng)
  if next_on_route(view.clay, plan) is some(move) { return :move(move) }

  // With no way in sight, it waits for the allowance if that's enough, or else stirs the clay.
  if out_of_place <= game.most_allowance { return :done }
  move = first_allowed(view.clay, moves) else return :done
  :move(move)
}

fn next_on_route(clay: Lump, plan: Route) -> Move? {
  first_allowed(clay, [try plan.next_move(clay)])
}

fn beside(cell: Cell) -> List<Cell> { form.face_steps.filter_map(step => cell.shifted(step)) }

// From each cube to each empty cell beside the clay, whether or not that's allowed.
fn every_move(clay: Lump) -> List<Move> {
  var moves = List<Move>()
  for to in Set.of(clay.cubes.keys().flat_map(beside)).difference(clay.cubes) {
    for from in clay.cubes { moves.push(Move { from, to }) }
  }

  moves
}

// How much a cube is worth in each cell. The cards in the hand pull the clay toward them, and those
// that someone else may hold push it away. A card counts double for each cube that it's nearer, and
// by a little more or less at random, so that games differ.
fn pulls_on_cells(held: [Overlay], unseen: [Overlay], edit rng: random.Rng) -> Map<Cell, Int> {
  var pulls = Map<Cell, Int>()
  for (overlays, weight) in [(held, 2), (unseen, -1)] {
    for overlay in overlays {
      for cell in overlay.wanted {
        pulls.get_or_insert(cell, 0) += weight * rng.between(2, 4) * (1 << overlay.matched)
      }
    }
  }

  pulls
}

fn first_allowed(clay: Lump, moves: [Move]) -> Move? {
  claim if result is some(move) { clay.allows(move) }

  var trial = copy clay, stuck = Set<Cell>()
  for move in moves {
    invariant identical(trial, clay)

    if stuck.has(move.from) { continue }
    trial.move(move) catch why {
      if why is :lifting(_) { stuck.add(move.from) }
      continue
    }

    return move
  }

  none
}
