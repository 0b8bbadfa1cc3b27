// The grid that the clay sits in, and the names of its cells.

pub const side = 7

pub type Coordinate = Int where 0 <= it < side

// x is the column, y is the row and z is the slice.
pub data Cell { x: Coordinate, y: Coordinate, z: Coordinate }

pub data Shift { x: i32 = 0, y: i32 = 0, z: i32 = 0 }

// Returns none if that leaves the grid.
pub fn Cell.shifted(self, shift: Shift) -> Cell? {
  claim every cell: Cell {
    (result == cell)
      == (cell.x == @x + shift.x and cell.y == @y + shift.y and cell.z == @z + shift.z)
  }

  Cell {
    x: try Coordinate.of(@x + shift.x),
    y: try Coordinate.of(@y + shift.y),
    z: try Coordinate.of(@z + shift.z),
  }
}

pub fn Cell.shift_to(self, other: Cell) -> Shift {
  Shift { x: i32(other.x - @x), y: i32(other.y - @y), z: i32(other.z - @z) }
}

pub fn column_letter(x: Coordinate) -> Char { Char(u8(x) + 'a') }

// A cell's name is its slice, column and row, as in 3b2.
pub fn Cell.name(self) -> Text { "{@z + 1}{column_letter(@x)}{@y + 1}" }

pub fn Cell.from_name(name: Str) -> Cell? {
  [slice, column, row] = name.bytes else return none
  Cell {
    x: try Coordinate.of(Int(column) - 'a'),
    y: try Coordinate.of(Int(row) - '1'),
    z: try Coordinate.of(Int(slice) - '1'),
  }
}

// Reads a shape from a drawing of its slices, side by side with a space between them. A # is a
// cube, and the drawing starts at `corner`. Drawings are part of the program, so a bad one panics.
pub fn from_drawing(drawing: Str, corner: Cell = Cell { x: 0, y: 0, z: 0 }) -> Set<Cell> {
  var cubes = Set<Cell>()
  for y, line in drawing.lines() {
    for z, row in line.words().list() {
      for x, mark in row.bytes {
        if mark == '#' {
          cubes.add(Cell { x: corner.x + x, y: corner.y + y, z: corner.z + z })
        }
      }
    }
  }

  cubes
}

pub fn every_cell() -> List<Cell> {
  List.filled_by(side * side * side, i => Cell {
    x: i % side,
    y: i / side % side,
    z: i / side / side,
  })
}
