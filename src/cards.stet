// The deck: everyday objects with one hole, each made of as many cubes as the clay has.
import ./grid
import ./lump { Lump }

// How much work it takes to get there from the doughnut.
pub type Difficulty = easy | medium | hard

pub table Card | difficulty: Difficulty {
  key          | :easy
  ring         | :easy
  padlock      | :easy
  bell         | :easy
  mug          | :medium
  needle       | :medium
  basket       | :medium
  hanger       | :medium
  chair        | :hard
  anchor       | :hard
  pipe         | :hard
  frame        | :hard
}

const shapes: List<Lump> = Card.all.map(card => sculpt(card))

// A card's shape is a Lump, so it has a size and a form that the clay could take.
pub fn Card.shape(self) -> read Lump { shapes[Int(self)] }

fn sculpt(card: Card) -> Lump {
  Lump.of(grid.from_drawing(drawing(card))) else panic("the {card.name} is drawn wrongly")
}

fn drawing(card: Card) -> Str {
  match card {
    :key => """
      #####.
      ##.##.
      #####.
      ..#...
      ..####
      ..#...
      ..####
      """
    :ring => """
      ..... .###. .....
      ..#.. .###. ..#..
      ..... ##### .....
      ..... #...# .....
      ..... #...# .....
      ..... #...# .....
      ..... ##### .....
      """
    :padlock => """
      #### ....
      #..# ....
      #..# ....
      #### ####
      #### ####
      """
    :bell => """
      ..... .###. .....
      ..... .#.#. .....
      ..... .###. .....
      ..#.. .###. ..#..
      .###. ##### .###.
      """
    :mug => """
      ###... ######
      ###... #.#..#
      ###... ######
      """
    :needle => """
      ### ###
      #.# #.#
      #.# #.#
      ### ###
      .#. .#.
      .#. ...
      .#. ...
      """
    :basket => """
      ..... ##### .....
      ..... #...# .....
      ..... #...# .....
      ##### ##### #####
      """
    :hanger => """
      ...###.
      ...#...
      ..###..
      .##.##.
      ##...##
      #.....#
      #######
      """
    :chair => """
      ... ... ###
      ... ... #.#
      ... ... #.#
      ### ### ###
      #.# ... #.#
      #.# ... #.#
      """
    :anchor => """
      ..###..
      ..#.#..
      ..###..
      ...#...
      #..#..#
      ##.#.##
      #######
      """
    :pipe => """
      ### ### ###
      #.# #.# #.#
      ### ### ###
      """
    :frame => """
      ...... ###### ......
      ...... #....# ......
      ...... #....# ......
      ...... #....# ......
      ...... #....# ......
      #....# ###### #....#
      """
  }
}
