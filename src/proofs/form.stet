// Why form.stet's tests agree with the definitions in topology.stet.
part of form

// Every open cell that shares a face with this one has been reached.
spec fn has_spread(cell: Cell, reached: Set<Cell>, is_open: fn(Cell) -> Bool) -> Bool {
  every next: Cell {
    if share_a_face(cell, next) and is_open(next) { reached.has(next) }
  }
}

// There's no way into the part, or out of it, through open cells.
spec fn is_walled_off(part: SpecSet<Cell>, is_open: fn(Cell) -> Bool) -> Bool {
  every a: Cell {
    every b: Cell {
      if share_a_face(a, b) and is_open(a) and is_open(b) { part.has(a) == part.has(b) }
    }
  }
}

// Every cell that was reached is open, and is on the same side of any wall as one of the starts.
spec fn has_not_leaked(reached: Set<Cell>, starts: [Cell], is_open: fn(Cell) -> Bool) -> Bool {
  (every cell in reached { is_open(cell) }) and every part: SpecSet<Cell> {
    if is_walled_off(part, is_open) {
      every cell in reached {
        any start in starts { part.has(start) == part.has(cell) }
      }
    }
  }
}

proof fn steps_cross_faces(cell: Cell) {
  claim every next: Cell {
    share_a_face(cell, next) == any i in 0..6 { cell.shifted(face_steps[i]) == next }
  }
}

// Clay is one piece just when a flood from one of its cubes reaches them all.
proof fn flood_finds_one_piece(cubes: Set<Cell>, start: Cell, piece: Set<Cell>) {
  require piece.has(start), has_not_leaked(piece, [start], cell => cubes.has(cell))
  require every cell in piece { has_spread(cell, piece, next => cubes.has(next)) }
  claim (piece.size == cubes.size) == topology.is_one_piece(cubes)

  pigeonhole(piece.keys(), cell => cell, cubes.keys())
  if cubes.keys().first_where(cube => not piece.has(cube)) is some(missed) {
    prove every a in cubes {
      every b in cubes {
        if share_a_face(a, b) { share_a_face(b, a) and piece.has(a) == piece.has(b) }
      }
    }

    prove topology.comes_away(SpecSet.of(piece.keys()), cubes)
  } else {
    pigeonhole(cubes.keys(), cell => cell, piece.keys())
    prove every part: SpecSet<Cell> { not topology.comes_away(part, cubes) } by {
      prove if topology.comes_away(part, cubes) { is_walled_off(part, cell => cubes.has(cell)) }
    }
  }
}

// There's a hollow just when a flood of air from the walls misses an empty cell.
proof fn flood_finds_hollows(cubes: Set<Cell>, outside: [Cell], air: Set<Cell>) {
  require every cell: Cell {
    outside.has(cell) == (topology.is_at_wall(cell) and not cubes.has(cell))
  }

  require every cell in outside { air.has(cell) }
  require has_not_leaked(air, outside, cell => not cubes.has(cell))
  require every cell in air { has_spread(cell, air, next => not cubes.has(next)) }
  claim (air.size + cubes.size < cells.size) == topology.has_hollow(cubes)

  cells_are_the_grid()
  both = air.keys() + cubes.keys()
  prove every cell: Cell { both.has(cell) == (air.has(cell) or cubes.has(cell)) }
  pigeonhole(both, cell => cell, cells)
  if cells.first_where(cell => not both.has(cell)) is some(missed) {
    pocket = SpecSet.of(cells).difference(SpecSet.of(both))
    prove every cell: Cell { pocket.has(cell) == not (air.has(cell) or cubes.has(cell)) }
    prove pocket.has(missed)
    prove every a: Cell {
      every b: Cell {
        if share_a_face(a, b) and pocket.has(a) { share_a_face(b, a) and not air.has(b) }
      }
    }

    prove topology.is_sealed(pocket, cubes)
  } else {
    pigeonhole(cells, cell => cell, both)
    prove every pocket: SpecSet<Cell> { not topology.is_sealed(pocket, cubes) } by {
      prove if topology.is_sealed(pocket, cubes) {
        is_walled_off(pocket, cell => not cubes.has(cell))
      }

      prove if topology.is_sealed(pocket, cubes) {
        every cell in air { not pocket.has(cell) }
      }
    }
  }
}

// The build works this out, which saves the prover from going through all 343 cells.
const are_cells_in_order = are_in_order(cells)

fn are_in_order(list: [Cell]) -> Bool {
  list.size == side * side * side
    and every i, cell in list { i == cell.x + side * (cell.y + side * cell.z) }
}

proof fn cells_are_the_grid() {
  claim every cell: Cell { cells.has(cell) }
  claim cells.all_distinct(cell => cell)

  prove are_cells_in_order
  prove are_in_order(cells)
  prove every cell: Cell { cells.has(cell) } by {
    prove cells[cell.x + side * (cell.y + side * cell.z)] == cell
  }
}

// Whether the cell at these coordinates is clay. Outside the grid it isn't.
spec fn is_clay_at(cubes: Set<Cell>, x: Int, y: Int, z: Int) -> Bool {
  0 <= x < side and 0 <= y < side and 0 <= z < side and cubes.has(Cell { x, y, z })
}

spec fn block_from(cubes: Set<Cell>, corner: Cell) -> Block {
  Cell { x, y, z } = corner
  [
    is_clay_at(cubes, x, y, z),
    is_clay_at(cubes, x + 1, y, z),
    is_clay_at(cubes, x, y + 1, z),
    is_clay_at(cubes, x + 1, y + 1, z),
    is_clay_at(cubes, x, y, z + 1),
    is_clay_at(cubes, x + 1, y, z + 1),
    is_clay_at(cubes, x, y + 1, z + 1),
    is_clay_at(cubes, x + 1, y + 1, z + 1),
  ]
}

// A place in a Block.
type Index = Int where 0 <= it < 8

spec fn steps_apart(i: Index, j: Index) -> Int {
  Int(i % 2 != j % 2) + Int(i / 2 % 2 != j / 2 % 2) + Int(i / 4 != j / 4)
}

// This is topology.is_pinch, for two of a block's cells.
spec fn is_pinch_within(block: Block, i: Index, j: Index) -> Bool {
  steps_apart(i, j) >= 2 and block[i] == block[j] and every k in 0..8 {
    if k != i and k != j and steps_apart(i, k) + steps_apart(k, j) == steps_apart(i, j) {
      block[k] != block[i]
    }
  }
}

spec fn has_pinch_within(block: Block) -> Bool {
  any i in 0..8 {
    any j in 0..8 { is_pinch_within(block, i, j) }
  }
}

spec fn cell_in_block(corner: Cell, i: Index) -> Cell? {
  x = corner.x + i % 2
  y = corner.y + i / 2 % 2
  z = corner.z + i / 4
  if x < side and y < side and z < side { Cell { x, y, z } } else { none }
}

spec fn index_in_block(corner: Cell, cell: Cell) -> Index {
  Int(cell.x != corner.x) + 2 * Int(cell.y != corner.y) + 4 * Int(cell.z != corner.z)
}

spec fn lowest_corner(a: Cell, b: Cell) -> Cell {
  Cell { x: min(a.x, b.x), y: min(a.y, b.y), z: min(a.z, b.z) }
}

// A pinch in a block is one in the grid, even if the block sticks out of it.
proof fn pinch_is_real(cubes: Set<Cell>, corner: Cell, i: Index, j: Index) {
  require is_pinch_within(block_from(cubes, corner), i, j)
  claim cell_in_block(corner, i) is some(a)
    and cell_in_block(corner, j) is some(b)
    and topology.is_pinch(a, b, cubes)
}

// Every pinch lies in a block whose lowest corner is in the grid.
proof fn pinch_is_found(cubes: Set<Cell>, a: Cell, b: Cell) {
  require topology.is_pinch(a, b, cubes)
  claim has_pinch_within(block_from(cubes, lowest_corner(a, b)))

  corner = lowest_corner(a, b)
  i = index_in_block(corner, a)
  j = index_in_block(corner, b)
  prove every k in 0..8 {
    block_from(cubes, corner)[k] == (cell_in_block(corner, k) is some(cell) and cubes.has(cell))
  }

  prove is_pinch_within(block_from(cubes, corner), i, j)
}

proof fn blocks_find_pinches(cubes: Set<Cell>) {
  claim topology.has_pinch(cubes)
    == any corner in cells { has_pinch_within(block_from(cubes, corner)) }

  cells_are_the_grid()
  prove every corner in cells {
    every i in 0..8 {
      every j in 0..8 {
        if is_pinch_within(block_from(cubes, corner), i, j) { topology.has_pinch(cubes) }
      }
    }
  } by {
    pinch_is_real(cubes, corner, i, j)
  }

  prove every a: Cell {
    every b: Cell {
      if topology.is_pinch(a, b, cubes) {
        any corner in cells { has_pinch_within(block_from(cubes, corner)) }
      }
    }
  } by {
    pinch_is_found(cubes, a, b)
  }
}

// What one cube adds to the Euler characteristic, as the lowest corner of each size of box.
spec fn euler_share(cubes: Set<Cell>, cube: Cell) -> Int {
  1
    - Int(fills_box(cubes, cube, 2, 1, 1))
    - Int(fills_box(cubes, cube, 1, 2, 1))
    - Int(fills_box(cubes, cube, 1, 1, 2))
    + Int(fills_box(cubes, cube, 2, 2, 1))
    + Int(fills_box(cubes, cube, 2, 1, 2))
    + Int(fills_box(cubes, cube, 1, 2, 2))
    - Int(fills_box(cubes, cube, 2, 2, 2))
}

proof fn shares_add_up(cubes: Set<Cell>) {
  claim 1 - cubes.keys().sum(cube => euler_share(cubes, cube)) == topology.hole_count(cubes)
}

proof fn block_shows_boxes(cubes: Set<Cell>, cube: Cell, block: Block) {
  require cubes.has(cube), block == block_from(cubes, cube)
  claim fills_box(cubes, cube, 2, 1, 1) == block[1]
  claim fills_box(cubes, cube, 1, 2, 1) == block[2]
  claim fills_box(cubes, cube, 1, 1, 2) == block[4]
  claim fills_box(cubes, cube, 2, 2, 1) == (block[1] and block[2] and block[3])
  claim fills_box(cubes, cube, 2, 1, 2) == (block[1] and block[4] and block[5])
  claim fills_box(cubes, cube, 1, 2, 2) == (block[2] and block[4] and block[6])
  claim fills_box(cubes, cube, 2, 2, 2) == every i in 0..8 { block[i] }
}
