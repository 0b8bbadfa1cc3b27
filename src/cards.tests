import ./fit
import ./recipes

test "every card has a shape that the clay could take" {
  expect each(Card.all).shape().cubes.size == lump.cube_count
}

test "the doughnut can be sculpted into every card exactly" {
  card = each(Card.all)
  var clay = lump.doughnut()
  for move in recipes.moves_to(card) { clay.move(move) }
  expect fit.best(clay.cubes, card.shape().cubes.keys()).matched == lump.cube_count
}
