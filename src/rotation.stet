// The 24 ways to turn the grid about its center.
import ./grid { Cell, Coordinate, side }

pub type Axis = x | y | z

pub data Direction { axis: Axis, is_reversed: Bool }

// Where the turned shape's x and y run in the original. Its z follows from those by the right-hand
// rule, so a mirror image can't be written down.
pub data Rotation { x: Direction, y: Direction } where x.axis != y.axis

pub const directions = [
  Direction { axis: :x, is_reversed: false },
  Direction { axis: :x, is_reversed: true },
  Direction { axis: :y, is_reversed: false },
  Direction { axis: :y, is_reversed: true },
  Direction { axis: :z, is_reversed: false },
  Direction { axis: :z, is_reversed: true },
]

// The first is the one that turns nothing.
pub fn all() -> List<Rotation> {
  claim every rotation: Rotation { result.has(rotation) }

  var rotations = List<Rotation>()
  for x in directions {
    for y in directions {
      if x.axis != y.axis { rotations.push(Rotation { x, y }) }
    }
  }

  rotations
}

pub fn Rotation.turn(self, cell: Cell) -> Cell {
  Cell { x: @x.measure(cell), y: @y.measure(cell), z: @z().measure(cell) }
}

// Turning a shape neither bends it nor stretches it.
pub proof fn turning_is_rigid(rotation: Rotation, a: Cell, b: Cell) {
  claim squared_distance(rotation.turn(a), rotation.turn(b)) == squared_distance(a, b)
}

// Nor does it mirror it: x, y and z still follow the right-hand rule.
pub proof fn turning_keeps_handedness(rotation: Rotation) {
  claim volume(
    rotation.turn(Cell { x: 0, y: 0, z: 0 }),
    rotation.turn(Cell { x: 1, y: 0, z: 0 }),
    rotation.turn(Cell { x: 0, y: 1, z: 0 }),
    rotation.turn(Cell { x: 0, y: 0, z: 1 }),
  ) == 1
}

// The volume of the box whose edges run from `corner` to a, b and c. A mirror changes its sign.
spec fn volume(corner: Cell, a: Cell, b: Cell, c: Cell) -> Int {
  (ax, ay, az) = (a.x - corner.x, a.y - corner.y, a.z - corner.z)
  (bx, by, bz) = (b.x - corner.x, b.y - corner.y, b.z - corner.z)
  (cx, cy, cz) = (c.x - corner.x, c.y - corner.y, c.z - corner.z)
  ax * (by * cz - bz * cy) - ay * (bx * cz - bz * cx) + az * (bx * cy - by * cx)
}

spec fn squared_distance(a: Cell, b: Cell) -> Int {
  (a.x - b.x) * (a.x - b.x) + (a.y - b.y) * (a.y - b.y) + (a.z - b.z) * (a.z - b.z)
}

// The cross product of x and y.
fn Rotation.z(self) -> Direction {
  is_reversed = @x.is_reversed != @y.is_reversed
  if @y.axis == @x.axis.next() {
    Direction { axis: @y.axis.next(), is_reversed }
  } else {
    Direction { axis: @x.axis.next(), is_reversed: not is_reversed }
  }
}

table Axis.next(self) -> Axis {
  :x => :y
  :y => :z
  :z => :x
}

// How far along this direction a cell lies.
fn Direction.measure(self, cell: Cell) -> Coordinate {
  position = match @axis {
    :x => cell.x
    :y => cell.y
    :z => cell.z
  }

  if @is_reversed { side - 1 - position } else { position }
}
