import ./cards { Card }
import ./lump

fn cubes_of(card: Card) -> List<Cell> { card.shape().cubes.keys() }

// A model that shares no geometry with the code. It rolls the shape through quarter turns, and
// tries every shift at which it could touch the grid.
fn best_by_trying_everything(clay: Set<Cell>, shape: [Cell]) -> Int {
  var points = shape.map(cube => (Int(cube.x), Int(cube.y), Int(cube.z))), most = 0
  var is_clay = List.filled(343, false)
  for cube in clay { is_clay[cube.x + 7 * cube.y + 49 * cube.z] = true }

  // Tipping it about x and y by turns brings each of its six faces to the top.
  for face in 0..6 {
    for _ in 0..4 {
      points = points.map(((x, y, z)) => (6 - y, x, z))
      for i in 0..13 * 13 * 13 {
        matched = points.count(point => {
          (x, y, z) = (point.0 + i % 13 - 6, point.1 + i / 13 % 13 - 6, point.2 + i / 169 - 6)
          0 <= x < 7 and 0 <= y < 7 and 0 <= z < 7 and is_clay[x + 7 * y + 49 * z]
        })

        most = max(most, matched)
      }
    }

    points = points.map(((x, y, z)) => if face % 2 == 0 { (y, z, x) } else { (6 - y, 6 - z, x) })
  }

  most
}

test "a card's fit to the doughnut is the best that there is" {
  clay = lump.doughnut().cubes
  shape = cubes_of(each(Card.all))
  expect best(clay, shape).matched == best_by_trying_everything(clay, shape)
}

type FewCells = List<Cell> where it.size <= 8

test "any shape's fit to any other is the best that there is" (clay: FewCells, shape: FewCells) {
  fit = best(Set.of(clay), shape)
  expect fit.matched == best_by_trying_everything(Set.of(clay), shape)
  expect fit.matched == shape.count(cube => fit.place(cube) is some(cell) and clay.has(cell))
}

test "a card fits itself, however it's turned" {
  shape = cubes_of(each(Card.all))
  for turning in rotation.all() {
    expect best(Set.of(shape.map(cube => turning.turn(cube))), shape).matched == shape.size
  }
}

test "a mirror image isn't a perfect fit" {
  screw = grid.from_drawing("## ..\n.# .#").keys()
  mirrored = grid.from_drawing("## ..\n#. #.")
  expect best(mirrored, screw).matched == 3
}

test "the best fit may stick out of the grid, but a tie goes to one that doesn't" {
  cross = grid.from_drawing("..#..\n..#..\n#####\n..#..\n..#..").keys()
  in_a_corner = best(grid.from_drawing("###\n#..\n#.."), cross)
  expect in_a_corner.matched == 5 and in_a_corner.count_outside(cross) == 4

  expect best(grid.from_drawing("#"), cubes_of(:pipe)).count_outside(cubes_of(:pipe)) == 0
}

test "no card is nearly the doughnut, or nearly another card" {
  card = each(Card.all)
  expect best(lump.doughnut().cubes, cubes_of(card)).matched <= 17
  for other in Card.all {
    if other != card {
      expect best(other.shape().cubes, cubes_of(card)).matched <= 17
    }
  }
}
