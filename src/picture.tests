test "only the slices with clay are drawn" {
  cubes = grid.from_drawing("## .#\n.. .#", Cell { x: 5, y: 0, z: 2 })
  expect of_cubes(cubes) == """
      slice 3            slice 4
      a b c d e f g      a b c d e f g
    1 . . . . . # #    1 . . . . . . #
    2 . . . . . . .    2 . . . . . . #
    3 . . . . . . .    3 . . . . . . .
    4 . . . . . . .    4 . . . . . . .
    5 . . . . . . .    5 . . . . . . .
    6 . . . . . . .    6 . . . . . . .
    7 . . . . . . .    7 . . . . . . .

    """
}

test "any shape fits in 80 columns, with every cube shown" (cells: List<Cell>) {
  cubes = Set.of(cells)
  picture = of_cubes(cubes)
  expect picture.lines().all(line => line.size <= 80)
  expect picture.count("#") == cubes.size
}
