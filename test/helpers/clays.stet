// Cells, moves and clays as the tests and the scripts write them down. A slip in one panics.
import /src/grid { Cell }
import /src/lump { Lump, Move }

// People pulled the clay toward 1a1, and it was left like this.
pub const cornered =
  "1a2 1a3 2a2 2a3 3a3 4b1 4f1 4b2 4c2 4d2 4f2 4g2 4a3 4b3 4c3 4d3 4e3 4f3 4b4 4d4 4e4 4b5 4c5 4d5"

pub fn cell(name: Str) -> Cell { Cell.from_name(name) else panic("not a cell") }

pub fn from_to(from: Str, to: Str) -> Move { Move { from: cell(from), to: cell(to) } }

pub fn of_names(names: Str) -> Lump { of_cubes(Set.of(names.words().map(name => cell(name)))) }

pub fn of_drawing(drawing: Str, corner: Str = "1a1") -> Lump {
  of_cubes(grid.from_drawing(drawing, cell(corner)))
}

fn of_cubes(take cubes: Set<Cell>) -> Lump { Lump.of(cubes) else panic("not a lump") }
