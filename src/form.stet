// The form that the clay has to keep: one piece, with one hole and no sealed hollow.
import ./grid { Cell, Shift, side }

pub type Flaw = not_one_piece | hollow | pinch | no_hole | extra_hole

const face_steps = [
  Shift { x: 1 },
  Shift { x: -1 },
  Shift { y: 1 },
  Shift { y: -1 },
  Shift { z: 1 },
  Shift { z: -1 },
]

const cells: List<Cell> = grid.every_cell()

// Returns the first thing that's wrong with a shape's form, or none if nothing is.
pub fn flaw(cubes: Set<Cell>) -> Flaw? {
  if not is_one_piece(cubes) { return :not_one_piece }
  if has_hollow(cubes) { return :hollow }
  if has_pinch(cubes) { return :pinch }

  // The Euler characteristic is pieces - holes + hollows, and by now only the holes are unknown.
  match 1 - euler_characteristic(cubes) {
    0 => :no_hole
    1 => none
    else => :extra_hole
  }
}

fn is_one_piece(cubes: Set<Cell>) -> Bool {
  not cubes.is_empty() and flood([cubes.key_at(0)], cell => cubes.has(cell)).size == cubes.size
}

// There's open air all round the grid, so its walls seal nothing.
fn has_hollow(cubes: Set<Cell>) -> Bool {
  outside = cells.filter(cell => is_at_wall(cell) and not cubes.has(cell))
  flood(outside, cell => not cubes.has(cell)).size + cubes.size < cells.size
}

fn is_at_wall(cell: Cell) -> Bool { face_steps.any(step => cell.shifted(step) is none) }

// Returns the cells that can be reached from `starts`, face to face, through cells that are open.
fn flood(starts: [Cell], is_open: fn(Cell) -> Bool) -> Set<Cell> {
  var reached = Set.of(starts), waiting = copy starts
  while waiting.pop() is some(cell) {
    for step in face_steps {
      if cell.shifted(step) is some(next) and is_open(next) and reached.add(next) {
        waiting.push(next)
      }
    }
  }

  reached
}

// Says which of eight cells, two by two by two, are clay. Bits 0, 1 and 2 of an index are a step in
// x, y and z, so flipping one bit crosses a face, two an edge, and three the corner in the middle.
type Block = [Bool; 8]

fn block_at(cubes: Set<Cell>, corner: Cell) -> Block {
  var block = [false; 8]
  for i in 0..8 {
    step = Shift { x: i32(i & 1), y: i32((i >> 1) & 1), z: i32(i >> 2) }
    block[i] = corner.shifted(step) is some(cell) and cubes.has(cell)
  }

  block
}

// A pinch is where clay meets clay, or air meets air, at just an edge or a corner.
pub fn has_pinch(cubes: Set<Cell>) -> Bool {
  cells.any(corner => is_pinched(block_at(cubes, corner)))
}

fn is_pinched(block: Block) -> Bool {
  for i, is_clay in block {
    if block[i ^ 7] == is_clay and block.count(other => other == is_clay) == 2 { return true }
    for (a, b) in [(1, 2), (1, 4), (2, 4)] {
      if is_clay and block[i ^ a ^ b] and not block[i ^ a] and not block[i ^ b] { return true }
    }
  }

  false
}

// Counts cubes, less pairs that share a face, plus squares of four, less blocks of eight. Each of
// those is counted from its lowest corner.
fn euler_characteristic(cubes: Set<Cell>) -> Int {
  var total = 0
  for cube in cubes {
    block = block_at(cubes, cube)
    pairs = [1, 2, 4].count(a => block[a])
    squares = [(1, 2), (1, 4), (2, 4)].count(((a, b)) => block[a] and block[b] and block[a | b])
    blocks = if block.all(is_clay => is_clay) { 1 } else { 0 }
    total += 1 - pairs + squares - blocks
  }

  total
}
