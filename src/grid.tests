expect Cell { x: 1, y: 4, z: 2 }.name() == "3b5"

test "a cell's name reads back as that cell" (cell: Cell) {
  expect Cell.from_name(cell.name()) == cell
}

test "a name outside the grid is no cell" {
  name = each("", "3b", "3b22", "0a1", "8a1", "1h1", "1a0", "1a8", "b32", "1é")
  expect Cell.from_name(name) is none
}

test "a shift stops at the edge of the grid" {
  cell = Cell { x: 0, y: 3, z: 6 }
  expect cell.shifted(Shift { x: 6, y: -3, z: -1 }) == Cell { x: 6, y: 0, z: 5 }
  expect cell.shifted(each(Shift { x: -1 }, Shift { y: 4 }, Shift { z: 1 })) is none
}

test "a drawing has its slices side by side" {
  cubes = from_drawing("#. ..\n.. .#", Cell { x: 1, y: 2, z: 3 })
  expect cubes.map(cube => cube.name()) == ["4b3", "5c4"]
}
