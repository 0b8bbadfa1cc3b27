// Looks several moves ahead, for when no one move brings the clay nearer to a card.
import random
import ./bitmap { Bitmap }
import ./cards { Card }
import ./fit { Fit }
import ./lump { Lump, Move, cube_count }

// These keep a search to a few milliseconds. Many short ones find more than one long one does,
// since a fit that looks near may lie round another hole than the clay's.
const most_fits = 16
const most_clays_per_fit = 200

// A cube that's out of place counts for as much as this many lifts and placings.
const cost_per_cube = 8

// Clays that are each a move from the one before. A route may begin with a step back, so it has to
// be remembered, or the next move would only undo that step.
pub type Route { clays: List<Bitmap> = [] }

pub fn empty() -> Route { Route {} }

// Returns none at the route's end, or if someone has taken the clay off it.
pub fn Route.next_move(self, clay: Lump) -> Move? {
  here = bitmap.of(clay.cubes.keys())
  at = try @clays.find(here)
  next = try @clays.get(at + 1)
  Move { from: here.without(next).cells()[0], to: next.without(here).cells()[0] }
}

// Finds a route to a clay that matches more than `to_beat` cubes of one of the cards, or else gives
// an empty one.
pub fn find(clay: Lump, hand: [Card], to_beat: Int, edit rng: random.Rng) -> Route {
  start = bitmap.of(clay.cubes.keys())

  // All the nearest fits may lie on cubes that are far from the hole, and then it has to start
  // over.
  for base in [start, bare_ring(start, edit rng)] {
    for wanted in nearest_fits(base, hand, to_beat, edit rng) {
      if search(start, wanted, to_beat, edit rng) is some(found) { return found }
    }
  }

  empty()
}

// What's left of the clay once every cube that can be lifted has gone.
fn bare_ring(clay: Bitmap, edit rng: random.Rng) -> Bitmap {
  var ring = clay
  while rng.choice(ring.liftable().cells()) is some(cube) { ring = ring.flipped(cube) }
  ring
}

// The cells that the cards want where they cover most of `base`, with the best first. A fit that
// has too few of its cubes in the grid is left out.
fn nearest_fits(base: Bitmap, hand: [Card], to_beat: Int, edit rng: random.Rng) -> List<Bitmap> {
  cubes = Set.of(base.cells())
  var fits = List<(Card, Fit)>(), nearest = List<Bitmap>()
  for card in hand {
    for each in fit.all_touching(cubes, card.shape().cubes.keys()) { fits.push((card, each)) }
  }

  rng.shuffle(edit fits)
  fits.sort_by_int(((_, each)) => -each.matched)
  for (card, each) in fits {
    wanted = bitmap.of(each.wanted(card.shape().cubes.keys()))
    if wanted.size() > to_beat { nearest.push_unique(wanted) }
    if nearest.size == most_fits { break }
  }

  nearest
}

// A clay to look at next. A cube is lifted in one step, and set down in another.
data Lead { clay: Bitmap, before: Bitmap, steps: Int, cost: Int }

fn is_cheaper(a: Lead, b: Lead) -> Bool { a.cost < b.cost }

fn search(start: Bitmap, wanted: Bitmap, to_beat: Int, edit rng: random.Rng) -> Route? {
  var came_from = Map<Bitmap, Bitmap>(), leads = Heap<Lead>()
  leads.push(Lead { clay: start, before: start, steps: 0, cost: 0 }, is_cheaper)
  while came_from.size < most_clays_per_fit and leads.pop(is_cheaper) is some(lead) {
    if came_from.has(lead.clay) { continue }
    came_from[lead.clay] = lead.before

    is_lifted = lead.clay.size() < cube_count
    if not is_lifted and cube_count - lead.clay.without(wanted).size() > to_beat {
      return trace_back(lead.clay, came_from)
    }

    for cell in (if is_lifted { lead.clay.placeable() } else { lead.clay.liftable() }).cells() {
      clay = lead.clay.flipped(cell)
      steps = lead.steps + 1

      // Chance breaks ties, so that a search that fails needn't fail the next time.
      cost = cost_per_cube * clay.without(wanted).size() + steps + rng.below(3)
      leads.push(Lead { clay, before: lead.clay, steps, cost }, is_cheaper)
    }
  }

  none
}

// The search's first clay is the one that came from itself.
fn trace_back(end: Bitmap, came_from: Map<Bitmap, Bitmap>) -> Route {
  var clays: List<Bitmap> = [end], clay = end
  while came_from.get(clay) is some(before) and before != clay {
    clay = before
    if clay.size() == cube_count { clays.push(clay) }
  }

  Route { clays: clays.reversed() }
}
