test "every card has a shape that the clay could take" {
  expect each(Card.all).shape().cubes.size == lump.cube_count
}
