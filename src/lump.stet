// The shared clay, and the one way to change it.
import ./form { Flaw }
import ./grid { Cell }
import ./topology { is_ring }

pub const cube_count = 24

pub type Lump { pub readonly cubes: Set<Cell> }
  claim @cubes.size == cube_count
  claim is_ring(@cubes)

// Returns none unless the cubes are a shape that the clay may have.
pub fn Lump.of(take cubes: Set<Cell>) -> Lump? {
  if cubes.size == cube_count and form.flaw(cubes) is none { Lump { cubes } } else { none }
}

const doughnut_drawing = """
  .####.
  ######
  ##..##
  ######
  .####.
  """

// The ring that every game starts from. It's fat, so that most first moves are allowed.
pub fn doughnut() -> Lump {
  Lump.of(grid.from_drawing(doughnut_drawing, Cell { x: 0, y: 1, z: 3 }))
    else panic("the doughnut is drawn wrongly")
}

pub data Move { from: Cell, to: Cell }

pub type BadMove = no_cube | occupied | lifting(Flaw) | placing(Flaw)

// Lifts a cube off the surface and sets it down somewhere else on it. The form is also checked
// while the cube is lifted, or one move could break the hole open and close a different one.
pub fn Lump.move(edit self, move: Move) {
  claim succeeds == (old self).allows(move)
  claim if succeeds { @is_after_move(old self, move) }

  // A refused move leaves the lump untouched.
  claim if fails { identical(self, old self) }

  if not @cubes.has(move.from) { fail BadMove.no_cube }
  if @cubes.has(move.to) { fail BadMove.occupied }

  lifted = without(@cubes, move.from)
  if form.flaw(lifted) is some(flaw) { fail BadMove.lifting(flaw) }
  placed = including(lifted, move.to)
  if form.flaw(placed) is some(flaw) { fail BadMove.placing(flaw) }
  @cubes = placed
}

// The move can be made, and the form holds both midway and afterward.
pub spec fn Lump.allows(self, move: Move) -> Bool {
  @cubes.has(move.from)
    and not @cubes.has(move.to)
    and is_ring(without(@cubes, move.from))
    and is_ring(including(without(@cubes, move.from), move.to))
}

// That one cube has moved, and no other has. Even the order of the cubes depends on nothing else.
pub spec fn Lump.is_after_move(self, before: Lump, move: Move) -> Bool {
  identical(@cubes, including(without(before.cubes, move.from), move.to)) and every cell: Cell {
    @cubes.has(cell) == (cell == move.to or (cell != move.from and before.cubes.has(cell)))
  }
}

fn without(take cubes: Set<Cell>, cell: Cell) -> Set<Cell> {
  claim every each: Cell { result.has(each) == (each != cell and (old cubes).has(each)) }

  cubes.swap_remove(cell)
  cubes
}

fn including(take cubes: Set<Cell>, cell: Cell) -> Set<Cell> {
  claim every each: Cell { result.has(each) == (each == cell or (old cubes).has(each)) }

  cubes.add(cell)
  cubes
}
