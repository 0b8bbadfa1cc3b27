import random
import ./cards { Card }
import ./form

test "a bitmap holds the cells that it's given" (cells: List<Cell>) {
  expect Set.of(of(cells).cells()) == Set.of(cells) and of(cells).size() == Set.of(cells).size
}

// The cards begin in a corner of the grid, and some reach its far walls.
test "the cubes that can come or go are just those that leave the form whole" {
  card = each(Card.all)
  var rng = random.new(Int(card)), clay = of(card.shape().cubes.keys())
  for step in 0..60 {
    allowed = clay.liftable().cells() + clay.placeable().cells()
    for cell in grid.every_cell() {
      expect allowed.has(cell) == (form.flaw(Set.of(clay.flipped(cell).cells())) is none)
    }

    choices = if step % 2 == 0 { clay.liftable() } else { clay.placeable() }
    clay = clay.flipped(rng.choice(choices.cells()) else panic("a move can be taken back"))
  }
}
