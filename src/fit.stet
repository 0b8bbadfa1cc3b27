// Lays a card over the clay in every rotation and at every shift, to find where it fits best.
import ./grid { Cell, Shift, side }
import ./rotation { Rotation }

// A way to lay a shape over the grid, and how many of its cubes then land on clay.
pub data Fit { rotation: Rotation, shift: Shift, matched: Int }

// Where a shape's cube lands, or none if that's outside the grid.
pub fn Fit.place(self, cube: Cell) -> Cell? { @rotation.turn(cube).shifted(@shift) }

// The cells in which the fit wants a cube. That leaves out any that are outside the grid.
pub fn Fit.wanted(self, shape: [Cell]) -> List<Cell> { shape.filter_map(cube => @place(cube)) }

// How many of a shape's cubes land on clay, once it's turned and shifted.
pub spec fn overlap(clay: Set<Cell>, shape: [Cell], turning: Rotation, shift: Shift) -> Int {
  shape.count(cube => lands_on(clay, turning.turn(cube), shift))
}

spec fn lands_on(clay: Set<Cell>, cube: Cell, shift: Shift) -> Bool {
  cube.shifted(shift) is some(cell) and clay.has(cell)
}

spec fn Fit.is_real(self, clay: Set<Cell>, shape: [Cell]) -> Bool {
  @matched == overlap(clay, shape, @rotation, @shift)
}

// How many of a shape's cubes land outside the grid.
spec fn overhang(shape: [Cell], turning: Rotation, shift: Shift) -> Int {
  shape.count(cube => turning.turn(cube).shifted(shift) is none)
}

// The fit matches more cubes than this way of laying the shape, or as many and sticks out no more.
spec fn Fit.beats(self, clay: Set<Cell>, shape: [Cell], turning: Rotation, shift: Shift) -> Bool {
  matched = overlap(clay, shape, turning, shift)
  matched <= @matched
    and if matched > 0 and matched == @matched {
      overhang(shape, @rotation, @shift) <= overhang(shape, turning, shift)
    }
}

spec fn beats_every_shift(fit: Fit, clay: Set<Cell>, shape: [Cell], turning: Rotation) -> Bool {
  every shift: Shift { fit.beats(clay, shape, turning, shift) }
}

// Of equally good fits, it prefers one that sticks out of the grid least, since players sculpt
// toward it.
pub fn best(clay: Set<Cell>, shape: [Cell]) -> Fit {
  // The fit is a real one, and no rotation or shift does better.
  claim result.matched == overlap(clay, shape, result.rotation, result.shift)
  claim every turning: Rotation {
    every shift: Shift { overlap(clay, shape, turning, shift) <= result.matched }
  }

  // Nor does any that's as good stick out less.
  claim every turning: Rotation { beats_every_shift(result, clay, shape, turning) }

  rotations = rotation.all()
  var found = Fit { rotation: rotations[0], shift: Shift {}, matched: 0 }
  for at, turning in rotations {
    invariant found.matched >= 0
    invariant every tried in rotations[..at] { beats_every_shift(found, clay, shape, tried) }

    votes = matches_by_shift(clay, shape, turning)
    spec before = found
    for i, shift in votes.shifts {
      invariant found.matched >= before.matched
      invariant found.matched > before.matched
        or overhang(shape, found.rotation, found.shift)
          <= overhang(shape, before.rotation, before.shift)
      invariant found.matched == 0 or found.is_real(clay, shape)
      invariant every tried in votes.shifts[..i] { found.beats(clay, shape, turning, tried) }

      fit = Fit { rotation: turning, shift, matched: votes.count(shift) }
      if is_better(fit, found, shape) { found = fit }
    }
  }

  found
}

// Every way to lay the shape so that some of its cubes land on clay.
pub fn all_touching(clay: Set<Cell>, shape: [Cell]) -> List<Fit> {
  rotation.all().flat_map(turning => {
    votes = matches_by_shift(clay, shape, turning)
    votes.shifts.map(shift => Fit { rotation: turning, shift, matched: votes.count(shift) })
  })
}

fn is_better(fit: Fit, other: Fit, shape: [Cell]) -> Bool {
  if fit.matched != other.matched { return fit.matched > other.matched }
  fit.count_outside(shape) < other.count_outside(shape)
}

pub fn Fit.count_outside(self, shape: [Cell]) -> Int {
  claim result == overhang(shape, @rotation, @shift)

  shape.count(cube => @place(cube) is none)
}

// A shift that leaves any cube in the grid goes no further than this along any axis.
const reach = side - 1
const span = 2 * reach + 1

// This is counted in an array and not a Map, since the server spends most of its time here.
type Votes {
  counts: [[[i32; span]; span]; span] = [[[0; span]; span]; span],
  shifts: List<Shift> = [],  // those with any votes, in the order of their first
}

fn Votes.count(self, shift: Shift) -> Int {
  @counts[shift.x + reach][shift.y + reach][shift.z + reach]
}

fn Votes.add(edit self, shift: Shift) {
  if @count(shift) == 0 { @shifts.push(shift) }
  @counts[shift.x + reach][shift.y + reach][shift.z + reach] += 1
}

// The votes agree with `expected` on this shift.
spec fn Votes.has_exactly(self, expected: Int, shift: Shift) -> Bool {
  if -reach <= shift.x <= reach and -reach <= shift.y <= reach and -reach <= shift.z <= reach {
    @counts[shift.x + reach][shift.y + reach][shift.z + reach] == expected
      and @shifts.has(shift) == (expected > 0)
  } else {
    expected == 0 and not @shifts.has(shift)
  }
}

// Each cube of the turned shape votes for every shift that would land it on clay. So a shift's
// votes are the cubes that it matches, and the many shifts that match none aren't listed.
fn matches_by_shift(clay: Set<Cell>, shape: [Cell], turning: Rotation) -> Votes {
  claim every shift: Shift {
    result.has_exactly(overlap(clay, shape, turning, shift), shift)
  }

  var votes = Votes {}
  for at, cube in shape {
    invariant every shift: Shift {
      votes.has_exactly(overlap(clay, shape[..at], turning, shift), shift)
    }

    turned = turning.turn(cube)
    for target in clay {
      invariant every shift: Shift {
        has_voted = turned.shifted(shift) is some(cell) and clay.has(cell) and not _rest.has(cell)
        votes.has_exactly(
          overlap(clay, shape[..at], turning, shift) + if has_voted { 1 } else { 0 },
          shift,
        )
      }

      votes.add(turned.shift_to(target))
    }
  }

  votes
}
