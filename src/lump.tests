import random
import /test/helpers/clays
import ./grid { Shift }

// Tries a move, and returns why it was refused.
fn refusal(take lump: Lump, from: Str, to: Str) -> BadMove? {
  before = copy lump.cubes
  lump.move(clays.from_to(from, to)) catch e {
    expect lump.cubes == before
    return e
  }

  none
}

test "a cube goes from the surface to an empty cell on it" {
  expect refusal(doughnut(), "4b2", "5e5") is none
  expect refusal(doughnut(), "4c4", "5e5") == :no_cube
  expect refusal(doughnut(), "4b2", "4c2") == :occupied
  expect refusal(doughnut(), "4b2", "4b2") == :occupied
  expect refusal(doughnut(), "4b2", "7g7") == :placing(:not_one_piece)
  expect refusal(doughnut(), "4b2", "5b2") == :placing(:not_one_piece)  // It can't rest on itself.
}

test "the hole can't be opened, plugged or doubled" {
  lump = clays.of_drawing("""
    #####..
    #.###..
    #######
    ..#...#
    ..##.##
    ..##...
    """)
  expect refusal(lump, "1a1", "2e1") == :lifting(:pinch)
  expect refusal(lump, "1b1", "2e1") == :lifting(:no_hole)
  expect refusal(lump, "1e1", "1b2") == :placing(:no_hole)
  expect refusal(lump, "1d6", "1e5") == :placing(:extra_hole)
  expect refusal(lump, "1f3", "2e1") == :lifting(:not_one_piece)
  expect refusal(lump, "1d2", "2e1") == :lifting(:extra_hole)

  // This would end with one hole, but not the same one.
  expect refusal(lump, "1b1", "1e5") == :lifting(:no_hole)
}

test "a move can't seal a hollow, by giving a cup a lid" {
  cup = clays.of_drawing("###.. ##### #..\n###.. #.#.# #..\n###.. ##### ...")
  expect refusal(cup, "3a1", "3b2") == :placing(:hollow)
}

// A model from digital topology, which looks only at a cell's neighbors. Pinches aside, a cube can
// come or go without changing the form just when it touches the rest in a single patch, and that's
// when it has clay on one side and air on the opposite one.
fn touches_in_one_patch(cubes: Set<Cell>, at: Cell) -> Bool {
  axes = [Shift { x: 1 }, Shift { y: 1 }, Shift { z: 1 }]
  axes.any(step => {
    back = Shift { x: -step.x, y: -step.y, z: -step.z }
    has_ahead = at.shifted(step) is some(ahead) and cubes.has(ahead)
    has_behind = at.shifted(back) is some(behind) and cubes.has(behind)
    has_ahead != has_behind
  })
}

test "along a random walk, a move is allowed just when the local model allows it" {
  cells = grid.every_cell()
  var rng = random.new(1), lump = doughnut(), moves_made = 0
  for _ in 0..20_000 {
    from = lump.cubes.key_at(rng.below(cube_count))
    to = cells[rng.below(cells.size)]
    if lump.cubes.has(to) { continue }

    lifted = lump.cubes.difference(Set.of([from]))
    placed = lifted.union(Set.of([to]))
    is_allowed = touches_in_one_patch(lifted, from)
      and touches_in_one_patch(lifted, to)
      and not form.has_pinch(lifted)
      and not form.has_pinch(placed)

    before = copy lump.cubes
    lump.move(Move { from, to }) catch _ {}
    expect lump.cubes == if is_allowed { placed } else { before }
    if is_allowed { moves_made += 1 }
  }

  expect moves_made > 300
}
