// What the words for the clay's form mean. None of this runs: form.stet is proved to agree with it.
// It goes by coordinates alone, so keep it from sharing any code with form.stet.
import ./grid { Cell, side }

// The form that the clay has to keep.
pub spec fn is_ring(cubes: Set<Cell>) -> Bool {
  is_one_piece(cubes) and not has_hollow(cubes) and not has_pinch(cubes) and hole_count(cubes) == 1
}

// How many steps it takes to get from one cell to the other, face to face.
pub spec fn distance(a: Cell, b: Cell) -> Int {
  (a.x - b.x).abs() + (a.y - b.y).abs() + (a.z - b.z).abs()
}

pub spec fn share_a_face(a: Cell, b: Cell) -> Bool { distance(a, b) == 1 }

// There's some clay, and no part of it comes away from the rest.
pub spec fn is_one_piece(cubes: Set<Cell>) -> Bool {
  cubes.size > 0 and every part: SpecSet<Cell> { not comes_away(part, cubes) }
}

// The part has some of the cubes but not all, and shares no face with the others.
pub spec fn comes_away(part: SpecSet<Cell>, cubes: Set<Cell>) -> Bool {
  (any cube in cubes { part.has(cube) })
    and (any cube in cubes { not part.has(cube) })
    and every a in cubes {
      every b in cubes {
        if share_a_face(a, b) { part.has(a) == part.has(b) }
      }
    }
}

pub spec fn has_hollow(cubes: Set<Cell>) -> Bool {
  any pocket: SpecSet<Cell> { is_sealed(pocket, cubes) }
}

// The pocket is some empty cells, with nothing but clay all round them.
pub spec fn is_sealed(pocket: SpecSet<Cell>, cubes: Set<Cell>) -> Bool {
  (any cell: Cell { pocket.has(cell) }) and every cell: Cell {
    if pocket.has(cell) {
      not cubes.has(cell) and not is_at_wall(cell) and every next: Cell {
        if share_a_face(cell, next) { pocket.has(next) or cubes.has(next) }
      }
    }
  }
}

// There's open air all round the grid, so its walls seal nothing.
pub spec fn is_at_wall(cell: Cell) -> Bool {
  not (0 < cell.x < side - 1 and 0 < cell.y < side - 1 and 0 < cell.z < side - 1)
}

pub spec fn has_pinch(cubes: Set<Cell>) -> Bool {
  any a: Cell {
    any b: Cell { is_pinch(a, b, cubes) }
  }
}

// Two cubes meet at an edge or a corner that otherwise has only air round it, or two empty cells
// meet at one that otherwise has only clay.
pub spec fn is_pinch(a: Cell, b: Cell, cubes: Set<Cell>) -> Bool {
  meet_diagonally(a, b) and cubes.has(a) == cubes.has(b) and every cell: Cell {
    if is_between(cell, a, b) { cubes.has(cell) != cubes.has(a) }
  }
}

pub spec fn meet_diagonally(a: Cell, b: Cell) -> Bool {
  (a.x - b.x).abs() <= 1
    and (a.y - b.y).abs() <= 1
    and (a.z - b.z).abs() <= 1
    and distance(a, b) >= 2
}

pub spec fn is_between(cell: Cell, a: Cell, b: Cell) -> Bool {
  cell != a and cell != b and distance(a, cell) + distance(cell, b) == distance(a, b)
}

// Euler's formula, for one piece with no hollow and no pinch. That it counts holes is a theorem of
// topology which isn't proved here, so form.tests compares it with homology.
pub spec fn hole_count(cubes: Set<Cell>) -> Int {
  pairs = box_count(cubes, 2, 1, 1) + box_count(cubes, 1, 2, 1) + box_count(cubes, 1, 1, 2)
  squares = box_count(cubes, 2, 2, 1) + box_count(cubes, 2, 1, 2) + box_count(cubes, 1, 2, 2)
  1 - (cubes.size - pairs + squares - box_count(cubes, 2, 2, 2))
}

// In how many places a box of this size is all clay.
pub spec fn box_count(cubes: Set<Cell>, width: Int, height: Int, depth: Int) -> Int {
  cubes.keys().count(corner => fills_box(cubes, corner, width, height, depth))
}

pub spec fn fills_box(cubes: Set<Cell>, corner: Cell, width: Int, height: Int, depth: Int) -> Bool {
  corner.x + width <= side
    and corner.y + height <= side
    and corner.z + depth <= side
    and every cell: Cell {
      if 0 <= cell.x - corner.x < width
          and 0 <= cell.y - corner.y < height
          and 0 <= cell.z - corner.z < depth {
        cubes.has(cell)
      }
    }
}
