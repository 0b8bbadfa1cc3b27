test "the rotations are just what quarter turns can reach" {
  // Where this cell goes tells any two rotations or reflections apart.
  probe = Cell { x: 0, y: 1, z: 2 }
  var reached = Set.of([probe]), waiting: List<Cell> = [probe]
  while waiting.pop() is some(cell) {
    about_z = Cell { x: side - 1 - cell.y, y: cell.x, z: cell.z }
    about_x = Cell { x: cell.x, y: side - 1 - cell.z, z: cell.y }
    for next in [about_z, about_x] {
      if reached.add(next) { waiting.push(next) }
    }
  }

  expect reached.size == 24 and all().size == 24
  expect Set.of(all().map(rotation => rotation.turn(probe))) == reached
  expect all()[0].turn(probe) == probe
}
