// Prints shapes as slices.
import ./grid { Cell, Coordinate, side }

const slices_per_band = 4  // As many as fit in 80 columns.
const slice_width = 2 * side + 5

pub fn of_cubes(cubes: Set<Cell>) -> Text { draw(Map.of(cubes.keys(), cube => (cube, Char('#')))) }

// Marks the cube that has just moved with an @.
pub fn after_move(cubes: Set<Cell>, moved: Cell) -> Text {
  draw(Map.of(cubes.keys(), cube => (cube, Char(if cube == moved { '@' } else { '#' }))))
}

// Marks cubes that aren't wanted with an x, and wanted cells that are empty with an o.
pub fn overlay(cubes: Set<Cell>, wanted: Set<Cell>) -> Text {
  var marks = Map.of(wanted.keys(), cell => (cell, Char('o')))
  for cube in cubes {
    marks[cube] = if wanted.has(cube) { '#' } else { 'x' }
  }

  draw(marks)
}

// Draws the slices that have a mark, side by side, with a dot for each other cell.
fn draw(marks: Map<Cell, Char>) -> Text {
  var slices = List<List<Text>>(), picture = ""
  for z in 0..side {
    if marks.any((cell, _) => cell.z == z) { slices.push(slice_lines(marks, z)) }
  }

  for band in slices.chunks(slices_per_band) {
    for at in 0..band[0].size {
      line = band.map(slice => slice[at].pad_end(slice_width)).join("")
      picture.add("{line.trim_end()}\n")
    }
  }

  picture
}

fn slice_lines(marks: Map<Cell, Char>, z: Coordinate) -> List<Text> {
  var heading = " "
  for x in 0..side { heading.add(" {grid.column_letter(x)}") }

  var lines: List<Text> = ["  slice {z + 1}", heading]
  for y in 0..side {
    var line = "{y + 1}"
    for x in 0..side { line.add(" {marks.get(Cell { x, y, z }) else '.'}") }
    lines.push(line)
  }

  lines
}
