import random
import ./cards { Card }
import ./lump { Move }

// Judges a drawing against the low walls of the grid, and again against the high ones.
fn flaw_of(drawing: Str) -> Flaw? {
  cubes = grid.from_drawing(drawing)
  last = side - 1
  mirrored = cubes.map(cube => Cell { x: last - cube.x, y: last - cube.y, z: last - cube.z })
  expect flaw(Set.of(mirrored)) == flaw(cubes)
  flaw(cubes)
}

expect flaw_of("###\n#.#\n###") is none
expect flaw_of("### ###\n#.# #.#\n### ###") is none
expect flaw_of("") == :not_one_piece
expect flaw_of("###.#\n#.#..\n###..") == :not_one_piece
expect flaw_of("###.\n#.#.\n###.\n...#") == :not_one_piece
expect flaw_of("#") == :no_hole
expect flaw_of("###\n#..\n###") == :no_hole
expect flaw_of("### ###\n#.# ###\n### ###") == :no_hole  // A cup's dent isn't a hole.
expect flaw_of("#####\n#.#.#\n#####") == :extra_hole
expect flaw_of("### ### ###\n### #.# ###\n### ### ###") == :hollow
expect flaw_of("##.\n#.#\n###") == :pinch
expect flaw_of("## #.\n.# ##") == :pinch

test "a hollow doesn't cancel out a second hole" {
  expect flaw_of("""
    ###.... ####### ###....
    ###.... #.#.#.# ###....
    ###.... ####### ###....
    """)
    == :hollow
}

// The rest is a model that shares nothing with form.stet. It takes the cubes as solids, with their
// faces, edges and corners, and finds their homology by linear algebra.

// A part of a cube, by its center in half steps. Its dimension is how many coordinates are odd.
type Part = [Int; 3]

fn dimension(part: Part) -> Int { part.count(n => n % 2 == 1) }

fn parts_of(cubes: Set<Cell>) -> Set<Part> {
  var parts = Set<Part>()
  for cube in cubes {
    for i in 0..27 {
      parts.add([2 * cube.x + i % 3, 2 * cube.y + i / 3 % 3, 2 * cube.z + i / 9])
    }
  }

  parts
}

fn boundary(parts: Set<Part>, part: Part) -> Set<Int> {
  var sides = Set<Int>()
  for axis in 0..3 {
    if part[axis] % 2 == 0 { continue }
    for step in [-1, 1] {
      var next = part
      next[axis] += step
      sides.add(parts.position(next) else panic("a part's sides are parts too"))
    }
  }

  sides
}

// The rank, modulo 2, of the boundaries of the parts that have this dimension.
fn boundary_rank(parts: Set<Part>, of_dimension: Int) -> Int {
  var pivots = Map<Int, Set<Int>>()
  for part in parts {
    if dimension(part) != of_dimension { continue }
    var row = boundary(parts, part)
    while row.keys().max() is some(top) {
      pivot = pivots.get(top) else {
        pivots[top] = row
        break
      }

      row = row.difference(pivot).union(pivot.difference(row))
    }
  }

  pivots.size
}

// With 0 it counts pieces, with 1 holes, and with 2 hollows.
fn betti_number(parts: Set<Part>, n: Int) -> Int {
  parts.count(part => dimension(part) == n) - boundary_rank(parts, n) - boundary_rank(parts, n + 1)
}

// Says whether cells of one block hang together by their faces. Few enough to do by counting: every
// way to split them in two has to cut a pair that shares a face.
fn hang_together(group: [Cell]) -> Bool {
  for split in 1..(1 << group.size) - 1 {
    var is_cut = false
    for i, a in group {
      for j, b in group {
        distance = (a.x - b.x).abs() + (a.y - b.y).abs() + (a.z - b.z).abs()
        if distance == 1 and ((split >> i) & 1) != ((split >> j) & 1) { is_cut = true }
      }
    }

    if not is_cut { return false }
  }

  true
}

// Each bit of a pattern says whether one cell of a block, two by two by two, is clay.
fn cells_of_pattern(pattern: Int, corner: Cell) -> List<Cell> {
  var group = List<Cell>()
  for i in 0..8 {
    if ((pattern >> i) & 1) == 1 {
      group.push(Cell { x: corner.x + i % 2, y: corner.y + i / 2 % 2, z: corner.z + i / 4 })
    }
  }

  group
}

const origin = Cell { x: 0, y: 0, z: 0 }

// Whether the clay or the air of each pattern falls apart.
const falls_apart: List<Bool> = List.filled_by(256, pattern => {
  clay = cells_of_pattern(pattern, origin)
  air = cells_of_pattern(255 - pattern, origin)
  not (hang_together(clay) and hang_together(air))
})

test "a block is pinched just when its clay or its air falls apart" {
  pattern = each(0..256)
  clay = cells_of_pattern(pattern, Cell { x: 2, y: 5, z: 0 })
  expect has_pinch(Set.of(clay)) == falls_apart[pattern]
}

// Looks at the eight cells round each corner of each cube.
fn is_pinched_in_model(cubes: Set<Cell>) -> Bool {
  var patterns = Map<Part, Int>()
  for cube in cubes {
    for i in 0..8 {
      patterns.get_or_insert([cube.x - i % 2, cube.y - i / 2 % 2, cube.z - i / 4], 0) += 1 << i
    }
  }

  patterns.any((_, pattern) => falls_apart[pattern])
}

fn flaw_in_model(cubes: Set<Cell>) -> Flaw? {
  parts = parts_of(cubes)
  if betti_number(parts, 0) != 1 { return :not_one_piece }
  if betti_number(parts, 2) > 0 { return :hollow }
  match betti_number(parts, 1) {
    0 => :no_hole
    1 => none
    else => :extra_hole
  }
}

fn box_at(corner: Cell, width: Int, height: Int, depth: Int) -> List<Cell> {
  List.filled_by(width * height * depth, i => Cell {
    x: corner.x + i % width,
    y: corner.y + i / width % height,
    z: corner.z + i / width / height,
  })
}

// Tries to take cubes out of a solid box at random, and puts back any that leave a pinch. It
// compares each shape with the model, and returns the verdicts on those that weren't pinched.
fn eat_away(box: [Cell], bites: Int, edit rng: random.Rng) -> Set<Flaw?> {
  var cubes = Set.of(box), seen = Set<Flaw?>()
  for _ in 0..bites {
    cell = box[rng.below(box.size)]
    if not cubes.swap_remove(cell) { continue }
    if is_pinched_in_model(cubes) {
      // Homology takes cubes that meet at a pinch as joined, so it can't say which flaw is first.
      expect has_pinch(cubes) and flaw(cubes) is :not_one_piece | :hollow | :pinch
      cubes.add(cell)
      continue
    }

    expected = flaw_in_model(cubes)
    expect flaw(cubes) == expected
    seen.add(expected)
  }

  seen
}

test "the form agrees with homology as a solid block is eaten away" {
  var rng = random.new(7), seen = Set<Flaw?>()
  box = box_at(Cell { x: 0, y: 0, z: side - 3 }, 5, 4, 3)
  for _ in 0..12 { seen.add_all(eat_away(box, 150, edit rng)) }
  expect seen.size == 5  // Every verdict but a pinch came up.
}

test "the form agrees with homology for a box of any proportions, anywhere in the grid" (
  seed: Int,
) {
  var rng = random.new(seed), sizes = [rng.between(3, side), rng.between(3, 4), rng.between(1, 3)]
  rng.shuffle(edit sizes)
  [width, height, depth] = sizes
  corner = Cell {
    x: rng.between(0, side - width),
    y: rng.between(0, side - height),
    z: rng.between(0, side - depth),
  }

  box = box_at(corner, width, height, depth)
  _ = eat_away(box, 2 * box.size, edit rng)
}

test "the form agrees with homology for the whole grid, which has no air in it at first" {
  var rng = random.new(1)
  seen = eat_away(box_at(origin, side, side, side), 120, edit rng)
  expect seen.has(:no_hole) and seen.has(:hollow)
}

test "wherever moves take a card's shape, homology finds one piece and one hole" (
  card: Card,
  seed: Int,
) {
  var rng = random.new(seed), clay = copy card.shape(), moves_made = 0
  while moves_made < 25 {
    from = clay.cubes.key_at(rng.below(clay.cubes.size))
    beside = clay.cubes.key_at(rng.below(clay.cubes.size))
    to = beside.shifted(face_steps[rng.below(6)]) else continue
    clay.move(Move { from, to }) catch _ { continue }
    moves_made += 1

    for shape in [clay.cubes.filter(cube => cube != to), clay.cubes] {
      expect flaw_in_model(shape) is none and not is_pinched_in_model(shape)
    }
  }
}
