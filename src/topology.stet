// What the words for the clay's form mean. None of this runs: form.stet is proved to agree with it.
// It goes by coordinates alone, so keep it from sharing any code with form.stet.
import ./grid { Cell, side }

// How many steps it takes to get from one cell to the other, face to face.
pub spec fn distance(a: Cell, b: Cell) -> Int {
  (a.x - b.x).abs() + (a.y - b.y).abs() + (a.z - b.z).abs()
}

pub spec fn share_a_face(a: Cell, b: Cell) -> Bool { distance(a, b) == 1 }

// There's some clay, and no part of it comes away from the rest.
pub spec fn is_one_piece(cubes: Set<Cell>) -> Bool {
  cubes.size > 0 and every part: SpecSet<Cell> { not comes_away(part, cubes) }
}

// The part has some of the cubes but not all, and shares no face with the others.
pub spec fn comes_away(part: SpecSet<Cell>, cubes: Set<Cell>) -> Bool {
  (any cube in cubes { part.has(cube) })
    and (any cube in cubes { not part.has(cube) })
    and every a in cubes {
      every b in cubes {
        if share_a_face(a, b) { part.has(a) == part.has(b) }
      }
    }
}

pub spec fn has_hollow(cubes: Set<Cell>) -> Bool {
  any pocket: SpecSet<Cell> { is_sealed(pocket, cubes) }
}

// The pocket is some empty cells, with nothing but clay all round them.
pub spec fn is_sealed(pocket: SpecSet<Cell>, cubes: Set<Cell>) -> Bool {
  (any cell: Cell { pocket.has(cell) }) and every cell: Cell {
    if pocket.has(cell) {
      not cubes.has(cell) and not is_at_wall(cell) and every next: Cell {
        if share_a_face(cell, next) { pocket.has(next) or cubes.has(next) }
      }
    }
  }
}

// There's open air all round the grid, so its walls seal nothing.
pub spec fn is_at_wall(cell: Cell) -> Bool {
  not (0 < cell.x < side - 1 and 0 < cell.y < side - 1 and 0 < cell.z < side - 1)
}
