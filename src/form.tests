import random

// Judges a drawing against the low walls of the grid, and again against the high ones.
fn flaw_of(drawing: Str) -> Flaw? {
  cubes = grid.from_drawing(drawing)
  last = side - 1
  mirrored = cubes.map(cube => Cell { x: last - cube.x, y: last - cube.y, z: last - cube.z })
  expect flaw(Set.of(mirrored)) == flaw(cubes)
  flaw(cubes)
}

expect flaw_of("###\n#.#\n###") is none
expect flaw_of("### ###\n#.# #.#\n### ###") is none
expect flaw_of("") == :not_one_piece
expect flaw_of("###.#\n#.#..\n###..") == :not_one_piece
expect flaw_of("###.\n#.#.\n###.\n...#") == :not_one_piece
expect flaw_of("#") == :no_hole
expect flaw_of("###\n#..\n###") == :no_hole
expect flaw_of("### ###\n#.# ###\n### ###") == :no_hole  // A cup's dent isn't a hole.
expect flaw_of("#####\n#.#.#\n#####") == :extra_hole
expect flaw_of("### ### ###\n### #.# ###\n### ### ###") == :hollow
expect flaw_of("##.\n#.#\n###") == :pinch
expect flaw_of("## #.\n.# ##") == :pinch

test "a hollow doesn't cancel out a second hole" {
  expect flaw_of("""
    ###.... ####### ###....
    ###.... #.#.#.# ###....
    ###.... ####### ###....
    """)
    == :hollow
}

// The rest is a model that shares nothing with form.stet. It takes the cubes as solids, with their
// faces, edges and corners, and finds their homology by linear algebra.

// A part of a cube, by its center in half steps. Its dimension is how many coordinates are odd.
type Part = [Int; 3]

fn dimension(part: Part) -> Int { part.count(n => n % 2 == 1) }

fn parts_of(cubes: Set<Cell>) -> Set<Part> {
  var parts = Set<Part>()
  for cube in cubes {
    for i in 0..27 {
      parts.add([2 * cube.x + i % 3, 2 * cube.y + i / 3 % 3, 2 * cube.z + i / 9])
    }
  }

  parts
}

fn boundary(parts: Set<Part>, part: Part) -> Set<Int> {
  var sides = Set<Int>()
  for axis in 0..3 {
    if part[axis] % 2 == 0 { continue }
    for step in [-1, 1] {
      var next = part
      next[axis] += step
      sides.add(parts.position(next) else panic("a part's sides are parts too"))
    }
  }

  sides
}

// The rank, modulo 2, of the boundaries of the parts that have this dimension.
fn boundary_rank(parts: Set<Part>, of_dimension: Int) -> Int {
  var pivots = Map<Int, Set<Int>>()
  for part in parts {
    if dimension(part) != of_dimension { continue }
    var row = boundary(parts, part)
    while row.keys().max() is some(top) {
      pivot = pivots.get(top) else {
        pivots[top] = row
        break
      }

      row = row.difference(pivot).union(pivot.difference(row))
    }
  }

  pivots.size
}

// With 0 it counts pieces, with 1 holes, and with 2 hollows.
fn betti_number(parts: Set<Part>, n: Int) -> Int {
  parts.count(part => dimension(part) == n) - boundary_rank(parts, n) - boundary_rank(parts, n + 1)
}

// Says whether cells of one block hang together by their faces. Few enough to do by counting: every
// way to split them in two has to cut a pair that shares a face.
fn hang_together(group: [Cell]) -> Bool {
  for split in 1..(1 << group.size) - 1 {
    var is_cut = false
    for i, a in group {
      for j, b in group {
        distance = (a.x - b.x).abs() + (a.y - b.y).abs() + (a.z - b.z).abs()
        if distance == 1 and ((split >> i) & 1) != ((split >> j) & 1) { is_cut = true }
      }
    }

    if not is_cut { return false }
  }

  true
}

test "a block is pinched just when its clay or its air falls apart" {
  pattern = each(0..256)
  var clay = List<Cell>(), air = List<Cell>()
  for i in 0..8 {
    cell = Cell { x: 2 + i % 2, y: 5 + i / 2 % 2, z: i / 4 }
    if ((pattern >> i) & 1) == 1 { clay.push(cell) } else { air.push(cell) }
  }

  expect has_pinch(Set.of(clay)) == not (hang_together(clay) and hang_together(air))
}

test "the form agrees with homology as a solid block is eaten away" {
  var rng = random.new(7), seen = Set<Flaw?>()
  for _ in 0..12 {
    box = cells.filter(cell => cell.x < 5 and cell.y < 4 and cell.z >= side - 3)
    var cubes = Set.of(box)
    for _ in 0..150 {
      cell = box[rng.below(box.size)]
      if not cubes.swap_remove(cell) { continue }
      if has_pinch(cubes) {
        cubes.add(cell)
        continue
      }

      parts = parts_of(cubes)
      holes = betti_number(parts, 1)
      expected: Flaw? = if betti_number(parts, 0) != 1 {
        :not_one_piece
      } else if betti_number(parts, 2) > 0 {
        :hollow
      } else if holes == 0 {
        :no_hole
      } else if holes > 1 {
        :extra_hole
      } else {
        none
      }

      expect flaw(cubes) == expected
      seen.add(expected)
    }
  }

  expect seen.size == 5  // Every verdict but a pinch came up.
}
