// The form that the clay has to keep: one piece, with one hole and no sealed hollow.
part proofs/form

import ./grid { Cell, Shift, side }
import ./topology { fills_box, share_a_face }

pub type Flaw = not_one_piece | hollow | pinch | no_hole | extra_hole

pub const face_steps = [
  Shift { x: 1 },
  Shift { x: -1 },
  Shift { y: 1 },
  Shift { y: -1 },
  Shift { z: 1 },
  Shift { z: -1 },
]

const cells: List<Cell> = grid.every_cell()

// Returns the first thing that's wrong with a shape's form, or none if nothing is.
pub fn flaw(cubes: Set<Cell>) -> Flaw? {
  claim (result is none) == topology.is_ring(cubes)

  // The shape really has the flaw that's named.
  claim match result {
    :not_one_piece => not topology.is_one_piece(cubes)
    :hollow => topology.has_hollow(cubes)
    :pinch => topology.has_pinch(cubes)
    :no_hole => topology.hole_count(cubes) == 0
    :extra_hole => not (0 <= topology.hole_count(cubes) <= 1)
    none => true
  }

  if not is_one_piece(cubes) { return :not_one_piece }
  if has_hollow(cubes) { return :hollow }
  if has_pinch(cubes) { return :pinch }

  // The Euler characteristic is pieces - holes + hollows, and by now only the holes are unknown.
  match 1 - euler_characteristic(cubes) {
    0 => :no_hole
    1 => none
    else => :extra_hole
  }
}

fn is_one_piece(cubes: Set<Cell>) -> Bool {
  claim result == topology.is_one_piece(cubes)

  if cubes.is_empty() { return false }
  piece = flood([cubes.key_at(0)], cell => cubes.has(cell))
  proof flood_finds_one_piece(cubes, cubes.key_at(0), piece)
  piece.size == cubes.size
}

// There's open air all round the grid, so its walls seal nothing.
fn has_hollow(cubes: Set<Cell>) -> Bool {
  claim result == topology.has_hollow(cubes)

  proof cells_are_the_grid()
  outside = cells.filter(cell => is_at_wall(cell) and not cubes.has(cell))
  air = flood(outside, cell => not cubes.has(cell))
  proof flood_finds_hollows(cubes, outside, air)
  air.size + cubes.size < cells.size
}

fn is_at_wall(cell: Cell) -> Bool {
  claim result == topology.is_at_wall(cell)

  face_steps.any(step => cell.shifted(step) is none)
}

// Returns the cells that can be reached from `starts`, face to face, through cells that are open.
fn flood(starts: [Cell], is_open: fn(Cell) -> Bool) -> Set<Cell> {
  proved require every start in starts { is_open(start) }
  claim every start in starts { result.has(start) }
  claim every cell in result { has_spread(cell, result, is_open) }
  claim has_not_leaked(result, starts, is_open)

  var reached = Set.of(starts), waiting = copy starts
  while waiting.pop() is some(cell) {
    invariant every each in waiting { reached.has(each) }
    invariant every each in reached { waiting.has(each) or has_spread(each, reached, is_open) }
    invariant has_not_leaked(reached, starts, is_open)

    for at, step in face_steps {
      invariant reached.has(cell)
      invariant every start in starts { reached.has(start) }
      invariant every each in waiting { reached.has(each) }
      invariant every each in reached {
        each == cell or waiting.has(each) or has_spread(each, reached, is_open)
      }

      invariant every i in 0..at {
        if cell.shifted(face_steps[i]) is some(next) and is_open(next) { reached.has(next) }
      }

      invariant has_not_leaked(reached, starts, is_open)

      if cell.shifted(step) is some(next) and is_open(next) and reached.add(next) {
        waiting.push(next)
      }
    }

    prove has_spread(cell, reached, is_open) by { steps_cross_faces(cell) }
  }

  reached
}

// Says which of eight cells, two by two by two, are clay. Bits 0, 1 and 2 of an index are a step in
// x, y and z, so flipping one bit crosses a face, two an edge, and three the corner in the middle.
type Block = [Bool; 8]

fn block_at(cubes: Set<Cell>, corner: Cell) -> Block {
  claim result == block_from(cubes, corner)

  var block = [false; 8]
  for i in 0..8 {
    step = Shift { x: i32(i & 1), y: i32((i >> 1) & 1), z: i32(i >> 2) }
    block[i] = corner.shifted(step) is some(cell) and cubes.has(cell)
  }

  block
}

// A pinch is where clay meets clay, or air meets air, at just an edge or a corner.
pub fn has_pinch(cubes: Set<Cell>) -> Bool {
  claim result == topology.has_pinch(cubes)

  proof blocks_find_pinches(cubes)
  cells.any(corner => is_pinched(block_at(cubes, corner)))
}

fn is_pinched(block: Block) -> Bool {
  claim result == has_pinch_within(block)

  for i, is_clay in block {
    if block[i ^ 7] == is_clay and block.count(other => other == is_clay) == 2 { return true }
    for (a, b) in [(1, 2), (1, 4), (2, 4)] {
      if is_clay and block[i ^ a ^ b] and not block[i ^ a] and not block[i ^ b] { return true }
    }
  }

  false
}

// Counts cubes, less pairs that share a face, plus squares of four, less blocks of eight. Each of
// those is counted from its lowest corner.
fn euler_characteristic(cubes: Set<Cell>) -> Int {
  claim 1 - result == topology.hole_count(cubes)

  proof shares_add_up(cubes)
  var total = 0
  for cube in cubes {
    block = block_at(cubes, cube)
    proof block_shows_boxes(cubes, cube, block)
    pairs = [1, 2, 4].count(a => block[a])
    squares = [(1, 2), (1, 4), (2, 4)].count(((a, b)) => block[a] and block[b] and block[a | b])
    blocks = if block.all(is_clay => is_clay) { 1 } else { 0 }
    prove 1 - pairs + squares - blocks == euler_share(cubes, cube)
    total += 1 - pairs + squares - blocks
  }

  prove total == cubes.keys().sum(cube => euler_share(cubes, cube))
  total
}
