// A computer player, and how it chooses what to do. It's given a View and not the Game, so it can't
// see anyone else's cards.
import random
import ./cards { Card }
import ./command { Action }
import ./fit
import ./form
import ./game { Allowance, Game, MovesLeft, can_be_laid_close, moves_per_turn }
import ./grid { Cell }
import ./lump { Lump, Move, cube_count }
import ./route { Route }

// This is all that the levels differ in.
pub table Level | may_stop_early: Bool | thwarts_others: Bool {
  easy          | true                 | false
  hard          | false                | true
}

pub type Bot {
  pub readonly level: Level,
  pub readonly number: Int,

  // When it was last asked to play.
  pub readonly paused_at: MonotonicTime = MonotonicTime.distant_past(),

  // Its way out of a dead end, which is as secret as its cards.
  pub readonly plan: Route = route.empty(),
} where number >= 1

pub fn new(level: Level, number: Int = 1) -> Bot { Bot { level, number } }

// A person's name can't have a hyphen, so it's never one of these.
pub fn Bot.name(self) -> Text { "{@level.name}bot-{@number}" }

// It waits this long before each action, so that people can follow. The rule is 0.5 to 1.5 seconds,
// and a busy server is more likely to stretch a pause than to shorten it.
pub const pause = 900ms

pub fn Bot.begin_pause(edit self, now: MonotonicTime) { @paused_at = now }

pub spec fn Bot.has_paused(self, before: Bot, now: MonotonicTime) -> Bool {
  self == Bot { ..before, paused_at: now }
}

pub fn Bot.due_at(self) -> MonotonicTime { @paused_at + pause }

pub fn Bot.forget_plan(edit self) { @plan = route.empty() }

pub spec fn Bot.differs_at_most_in_plan(self, other: Bot) -> Bool {
  self == Bot { ..other, plan: @plan }
}

// This sets how often an easy one wins. test/strength.stet measures that.
const chance_to_stop_early = 0.17

// What the player whose turn it is knows.
pub data View {
  clay: Lump,
  allowance: Allowance,
  moves_left: MovesLeft,
  hand: List<Card>,
  unseen: List<Card>,  // the cards that are neither in the hand nor claimed
}

pub fn view_of(playing: Game) -> View {
  hand = playing.current().hand
  View {
    clay: playing.clay,
    allowance: playing.allowance,
    moves_left: playing.moves_left,
    hand,
    unseen: unseen_cards(hand, playing.players.map(player => player.claimed)),
  }
}

fn unseen_cards(hand: [Card], claimed: [List<Card>]) -> List<Card> {
  Card.all.filter(card => not hand.has(card) and not claimed.any(cards => cards.has(card)))
}

// The view is the same, whatever cards the other players hold.
pub proof fn view_hides_hands(a: Game, b: Game) {
  require a.looks_like(b, a.current().name)
  claim identical(view_of(a), view_of(b))

  prove a.players.map(player => player.claimed) == b.players.map(player => player.claimed)
}

// A card at its best fit, as `fit` would show it.
data Overlay { card: Card, matched: Int, wanted: Set<Cell> }

fn Overlay.out_of_place(self) -> Int { cube_count - @matched }

fn View.lay(self, card: Card) -> Overlay {
  claim (cube_count - result.matched <= @allowance) == can_be_laid_close(@clay, card, @allowance)

  shape = card.shape().cubes.keys()
  best = fit.best(@clay.cubes, shape)
  Overlay { card, matched: best.matched, wanted: Set.of(best.wanted(shape)) }
}

// Tries each tactic in turn, to claim a card or else to work toward the nearest in its hand.
pub fn Bot.choose(edit self, view: View, seed: Int) -> Action {
  // It only does what the rules allow, and it claims whenever it can.
  claim match result {
    :move(move) => view.moves_left > 0 and view.clay.allows(move)
    :claim_card(card) => view.hand.has(card) and can_be_laid_close(view.clay, card, view.allowance)
    :done => true
    else => false
  }

  claim every card in view.hand {
    if can_be_laid_close(view.clay, card, view.allowance) { result is :claim_card(_) }
  }

  var rng = random.new(seed)
  held = view.hand.map(card => view.lay(card))
  nearest = held.max_by(overlay => overlay.matched) else panic("a player always has a card")
  if nearest.out_of_place() <= view.allowance {
    @forget_plan()
    return :claim_card(nearest.card)
  }

  if view.moves_left == 0 or @stops_early(view, edit rng) { return :done }
  if @keep_to_plan(view.clay) is some(move) { return :move(move) }

  moves = shuffled_moves(view.clay, edit rng)
  if @step_nearer(view, held, nearest, moves, edit rng) is some(move) { return :move(move) }

  @plan = route.find(view.clay, view.hand, nearest.matched, edit rng)
  if @keep_to_plan(view.clay) is some(move) { return :move(move) }
  if stir(view.clay, nearest, moves) is some(move) { return :move(move) }
  :done
}

fn Bot.stops_early(self, view: View, edit rng: random.Rng) -> Bool {
  @level.may_stop_early and view.moves_left < moves_per_turn and rng.chance(chance_to_stop_early)
}

fn Bot.keep_to_plan(self, clay: Lump) -> Move? { first_allowed(clay, [try @plan.next_move(clay)]) }

// Picks one of the moves from an x to an o of the nearest card.
fn Bot.step_nearer(
  self,
  view: View,
  held: [Overlay],
  nearest: Overlay,
  moves: [Move],
  edit rng: random.Rng,
) -> Move? {
  wanted = nearest.wanted
  var gains = moves.filter(move => not wanted.has(move.from) and wanted.has(move.to))

  // Once the allowance can't grow, players that went on thwarting each other might never finish.
  if @level.thwarts_others and view.allowance < game.most_allowance {
    pulls = pulls_on_cells(held, view.unseen.map(card => view.lay(card)), edit rng)
    gains.sort_by_int(move => (pulls.get(move.from) else 0) - (pulls.get(move.to) else 0))
  }

  first_allowed(view.clay, gains)
}

// With no way in sight, any move will do, unless it's enough to wait for the allowance to grow.
fn stir(clay: Lump, nearest: Overlay, moves: [Move]) -> Move? {
  if nearest.out_of_place() <= game.most_allowance { none } else { first_allowed(clay, moves) }
}

fn beside(cell: Cell) -> List<Cell> { form.face_steps.filter_map(step => cell.shifted(step)) }

// From each cube to each empty cell beside the clay, whether or not that's allowed.
fn shuffled_moves(clay: Lump, edit rng: random.Rng) -> List<Move> {
  var moves = List<Move>()
  for to in Set.of(clay.cubes.keys().flat_map(beside)).difference(clay.cubes) {
    for from in clay.cubes { moves.push(Move { from, to }) }
  }

  rng.shuffle(edit moves)
  moves
}

// How much a cube is worth in each cell. The cards in the hand pull the clay toward them, and those
// that someone else may hold push it away. A card counts double for each cube that it's nearer, and
// by a little more or less at random, so that games differ.
fn pulls_on_cells(held: [Overlay], unseen: [Overlay], edit rng: random.Rng) -> Map<Cell, Int> {
  var pulls = Map<Cell, Int>()
  for (overlays, weight) in [(held, 2), (unseen, -1)] {
    for overlay in overlays {
      for cell in overlay.wanted {
        pulls.get_or_insert(cell, 0) += weight * rng.between(2, 4) * (1 << overlay.matched)
      }
    }
  }

  pulls
}

fn first_allowed(clay: Lump, moves: [Move]) -> Move? {
  claim if result is some(move) { clay.allows(move) }

  var trial = copy clay, stuck = Set<Cell>()
  for move in moves {
    invariant identical(trial, clay)

    if stuck.has(move.from) { continue }
    trial.move(move) catch why {
      if why is :lifting(_) { stuck.add(move.from) }
      continue
    }

    return move
  }

  none
}
