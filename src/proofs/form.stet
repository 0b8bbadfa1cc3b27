// Why form.stet's tests agree with the definitions in topology.stet.
part of form

// Every open cell that shares a face with this one has been reached.
spec fn has_spread(cell: Cell, reached: Set<Cell>, is_open: fn(Cell) -> Bool) -> Bool {
  every next: Cell {
    if share_a_face(cell, next) and is_open(next) { reached.has(next) }
  }
}

// There's no way into the part, or out of it, through open cells.
spec fn is_walled_off(part: SpecSet<Cell>, is_open: fn(Cell) -> Bool) -> Bool {
  every a: Cell {
    every b: Cell {
      if share_a_face(a, b) and is_open(a) and is_open(b) { part.has(a) == part.has(b) }
    }
  }
}

// Every cell that was reached is open, and is on the same side of any wall as one of the starts.
spec fn has_not_leaked(reached: Set<Cell>, starts: [Cell], is_open: fn(Cell) -> Bool) -> Bool {
  (every cell in reached { is_open(cell) }) and every part: SpecSet<Cell> {
    if is_walled_off(part, is_open) {
      every cell in reached {
        any start in starts { part.has(start) == part.has(cell) }
      }
    }
  }
}

proof fn steps_cross_faces(cell: Cell) {
  claim every next: Cell {
    share_a_face(cell, next) == any i in 0..6 { cell.shifted(face_steps[i]) == next }
  }
}

// Clay is one piece just when a flood from one of its cubes reaches them all.
proof fn flood_finds_one_piece(cubes: Set<Cell>, start: Cell, piece: Set<Cell>) {
  require piece.has(start), has_not_leaked(piece, [start], cell => cubes.has(cell))
  require every cell in piece { has_spread(cell, piece, next => cubes.has(next)) }
  claim (piece.size == cubes.size) == topology.is_one_piece(cubes)

  pigeonhole(piece.keys(), cell => cell, cubes.keys())
  if cubes.keys().first_where(cube => not piece.has(cube)) is some(missed) {
    prove every a in cubes {
      every b in cubes {
        if share_a_face(a, b) { share_a_face(b, a) and piece.has(a) == piece.has(b) }
      }
    }

    prove topology.comes_away(SpecSet.of(piece.keys()), cubes)
  } else {
    pigeonhole(cubes.keys(), cell => cell, piece.keys())
    prove every part: SpecSet<Cell> { not topology.comes_away(part, cubes) } by {
      prove if topology.comes_away(part, cubes) { is_walled_off(part, cell => cubes.has(cell)) }
    }
  }
}

// There's a hollow just when a flood of air from the walls misses an empty cell.
proof fn flood_finds_hollows(cubes: Set<Cell>, outside: [Cell], air: Set<Cell>) {
  require every cell: Cell {
    outside.has(cell) == (topology.is_at_wall(cell) and not cubes.has(cell))
  }

  require every cell in outside { air.has(cell) }
  require has_not_leaked(air, outside, cell => not cubes.has(cell))
  require every cell in air { has_spread(cell, air, next => not cubes.has(next)) }
  claim (air.size + cubes.size < cells.size) == topology.has_hollow(cubes)

  cells_are_the_grid()
  both = air.keys() + cubes.keys()
  prove every cell: Cell { both.has(cell) == (air.has(cell) or cubes.has(cell)) }
  pigeonhole(both, cell => cell, cells)
  if cells.first_where(cell => not both.has(cell)) is some(missed) {
    pocket = SpecSet.of(cells).difference(SpecSet.of(both))
    prove every cell: Cell { pocket.has(cell) == not (air.has(cell) or cubes.has(cell)) }
    prove pocket.has(missed)
    prove every a: Cell {
      every b: Cell {
        if share_a_face(a, b) and pocket.has(a) { share_a_face(b, a) and not air.has(b) }
      }
    }

    prove topology.is_sealed(pocket, cubes)
  } else {
    pigeonhole(cells, cell => cell, both)
    prove every pocket: SpecSet<Cell> { not topology.is_sealed(pocket, cubes) } by {
      prove if topology.is_sealed(pocket, cubes) {
        is_walled_off(pocket, cell => not cubes.has(cell))
      }

      prove if topology.is_sealed(pocket, cubes) {
        every cell in air { not pocket.has(cell) }
      }
    }
  }
}

// The build works this out, which saves the prover from going through all 343 cells.
const are_cells_in_order = are_in_order(cells)

fn are_in_order(list: [Cell]) -> Bool {
  list.size == side * side * side
    and every i, cell in list { i == cell.x + side * (cell.y + side * cell.z) }
}

proof fn cells_are_the_grid() {
  claim every cell: Cell { cells.has(cell) }
  claim cells.all_distinct(cell => cell)

  prove are_cells_in_order
  prove are_in_order(cells)
  prove every cell: Cell { cells.has(cell) } by {
    prove cells[cell.x + side * (cell.y + side * cell.z)] == cell
  }
}
