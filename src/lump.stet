// The shared clay.
import ./grid { Cell }

pub type Lump { pub readonly cubes: Set<Cell> }

const doughnut_drawing = """
  #### ####
  #..# #..#
  #..# #..#
  #### ####
  """

// The ring that every game starts from.
pub fn doughnut() -> Lump {
  Lump { cubes: grid.from_drawing(doughnut_drawing, Cell { x: 1, y: 1, z: 2 }) }
}
