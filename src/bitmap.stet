// A set of cells as bits, so that a search can try thousands of moves in a millisecond. None of
// this is proved, so Lump.move has the last word on any move that's found.
import ./grid { Cell, side }

// There's a word for each slice, and a byte of it for each row. The spare bits are always clear, so
// a step off the grid finds air.
pub data Bitmap { slices: [u64; side] = [0; side] }

const whole_slice: u64 = 0x7f_7f7f_7f7f_7f7f

pub fn of(cells: [Cell]) -> Bitmap {
  var slices: [u64; side] = [0; side]
  for cell in cells { slices[cell.z] |= bit_of(cell) }
  Bitmap { slices }
}

fn bit_of(cell: Cell) -> u64 { u64(1) << (8 * cell.y + cell.x) }

pub fn Bitmap.cells(self) -> List<Cell> {
  var cells = List<Cell>()
  for z in 0..side {
    var rest = @slices[z]
    while rest != 0 {
      at = rest.trailing_zeros()
      cells.push(Cell { x: at % 8, y: at / 8, z })
      rest &= rest - 1
    }
  }

  cells
}

pub fn Bitmap.size(self) -> Int { @slices.sum(slice => slice.count_ones()) }

// Adds the cell, or removes it if it's there.
pub fn Bitmap.flipped(self, cell: Cell) -> Bitmap {
  var slices = @slices
  slices[cell.z] ^= bit_of(cell)
  Bitmap { slices }
}

pub fn Bitmap.without(self, other: Bitmap) -> Bitmap {
  var slices = @slices
  for z in 0..side { slices[z] &= ~other.slices[z] }
  Bitmap { slices }
}

// The cubes that a ring of clay can lose, any one of them, and keep its form.
pub fn Bitmap.liftable(self) -> Bitmap { @without(@unchangeable()) }

// The empty cells where a ring of clay can gain a cube, and keep its form.
pub fn Bitmap.placeable(self) -> Bitmap {
  Bitmap { slices: [whole_slice; side] }.without(@unchangeable()).without(self)
}

// A cube can come or go just if nothing would be pinched, and it touches the rest in one patch with
// no gap in it. It does that if, along some axis, it has clay on one side and air on the other.
fn Bitmap.unchangeable(self) -> Bitmap {
  var slices: [u64; side] = [0; side]
  for z in 0..side {
    var one_sided: u64 = 0, pinched: u64 = 0
    for (i, j, k) in [(1, 0, 0), (0, 1, 0), (0, 0, 1)] {
      one_sided |= @beside(z, i, j, k) ^ @beside(z, -i, -j, -k)
    }

    for i in [-1, 1] {
      for j in [-1, 1] {
        for k in [-1, 1] { pinched |= @pinched_at_corner(z, i, j, k) }
      }
    }

    slices[z] = (~one_sided | pinched) & whole_slice
  }

  Bitmap { slices }
}

// The cells of a slice whose change would pinch this corner of theirs, or an edge that ends there.
fn Bitmap.pinched_at_corner(self, z: Int, i: Int, j: Int, k: Int) -> u64 {
  (a, b, c) = (@beside(z, i, 0, 0), @beside(z, 0, j, 0), @beside(z, 0, 0, k))
  (ab, ac, bc) = (@beside(z, i, j, 0), @beside(z, i, 0, k), @beside(z, 0, j, k))
  at_edges = stands_out(ab, [a, b]) | stands_out(ac, [a, c]) | stands_out(bc, [b, c])
  at_edges | stands_out(@beside(z, i, j, k), [a, b, c, ab, ac, bc])
}

// Where the far cell is clay and all of those between are air, or the other way round.
fn stands_out(far: u64, between: [u64]) -> u64 {
  var differs = u64.max_value()
  for each in between { differs &= each ^ far }
  differs
}

// The cells of a slice that have a cube one step away, by i, j and k in x, y and z.
fn Bitmap.beside(self, z: Int, i: Int, j: Int, k: Int) -> u64 {
  slice = @slices.get(z + k) else return 0
  slice.rotate_right(8 * j + i)
}
