// Lays a card over the clay in every rotation and at every shift, to find where it fits best.
import ./grid { Cell, Shift }
import ./rotation { Rotation }

// A way to lay a shape over the grid, and how many of its cubes then land on clay.
pub data Fit { rotation: Rotation, shift: Shift, matched: Int }

// Where a shape's cube lands, or none if that's outside the grid.
pub fn Fit.place(self, cube: Cell) -> Cell? { @rotation.turn(cube).shifted(@shift) }

// Of equally good fits, it prefers one that sticks out of the grid least, since players sculpt
// toward it.
pub fn best(clay: Set<Cell>, shape: [Cell]) -> Fit {
  rotations = rotation.all()
  var found = Fit { rotation: rotations[0], shift: Shift {}, matched: 0 }
  for turning in rotations {
    for shift, matched in matches_by_shift(clay, shape, turning) {
      fit = Fit { rotation: turning, shift, matched }
      if is_better(fit, found, shape) { found = fit }
    }
  }

  found
}

fn is_better(fit: Fit, other: Fit, shape: [Cell]) -> Bool {
  if fit.matched != other.matched { return fit.matched > other.matched }
  fit.count_outside(shape) < other.count_outside(shape)
}

pub fn Fit.count_outside(self, shape: [Cell]) -> Int { shape.count(cube => @place(cube) is none) }

// Each cube of the turned shape votes for every shift that would land it on clay. So a shift's
// votes are the cubes that it matches, and the many shifts that match none cost nothing.
fn matches_by_shift(clay: Set<Cell>, shape: [Cell], turning: Rotation) -> Map<Shift, Int> {
  var votes = Map<Shift, Int>()
  for cube in shape {
    turned = turning.turn(cube)
    for target in clay { votes.increment(turned.shift_to(target)) }
  }

  votes
}
