import ./grid

fn view_with(take clay: Lump, hand: [Card], moves_left: MovesLeft = 2) -> View {
  View { clay, allowance: 3, moves_left, hand, unseen: Card.all.filter(card => not hand.has(card)) }
}

fn View.out_of_place(self) -> Int {
  @hand.map(card => cube_count - @lay(card).matched).min() else panic("no cards")
}

test "it claims before, between or after its moves, and otherwise makes no third" (seed: Int) {
  level = each(Level.all)
  for moves_left in 0..=2 {
    view = view_with(Card.mug.shape(), [:key, :mug, :pipe], moves_left)
    expect choose(level, view, seed) == :claim_card(:mug)
  }

  expect choose(level, view_with(Card.mug.shape(), [:key, :needle, :pipe], 0), seed) == :done
}

test "it heads for its nearest card, and doesn't open the same way each time" {
  level = each(Level.all)
  hand: [Card; 3] =
    each([:key, :mug, :chair], [:ring, :needle, :anchor], [:padlock, :basket, :pipe])
  var openings = List<Action>()
  for seed in 0..8 {
    var view = view_with(lump.doughnut(), hand)
    before = view.out_of_place()
    action = choose(level, view, seed)
    :move(from, to) = action else panic("it didn't move")
    view.clay.move(from, to)
    expect view.out_of_place() == before - 1
    openings.push_unique(action)
  }

  expect openings.size >= 2
}

// Every cube that's out of place for the needle holds the ring together.
const thin_ring = """
  ....... .......
  ..##### ...#...
  ###...# .......
  #...### ....###
  ##..#.. .......
  .####.. .......
  """

test "it finds its way out of a dead end" {
  level = each(Level.all)
  clay = Lump.of(grid.from_drawing(thin_ring, Cell { x: 0, y: 0, z: 3 })) else panic("not a lump")
  var view = View { ..view_with(clay, [:needle]), allowance: 8 }
  expect view.out_of_place() == 9
  for seed in 0..20 {
    :move(from, to) = choose(level, view, seed) else break
    view.clay.move(from, to)
    if seed == 0 { expect view.out_of_place() >= 9 }
  }

  expect view.out_of_place() == 8
}

// People pulled the clay toward 1a1, and it was left like this.
const cornered =
  "1a2 1a3 2a2 2a3 3a3 4b1 4f1 4b2 4c2 4d2 4f2 4g2 4a3 4b3 4c3 4d3 4e3 4f3 4b4 4d4 4e4 4b5 4c5 4d5"

test "it gets to a card, though the way out of a dead end begins with a step back" {
  level = each(Level.all)
  cubes = Set.of(cornered.words().filter_map(name => Cell.from_name(name)))
  clay = Lump.of(cubes) else panic("not a lump")
  var view = View { ..view_with(clay, [:hanger, each(:chair, :frame)]), allowance: 8 }
  for seed in 0..20 {
    :move(from, to) = choose(level, view, seed) else break
    view.clay.move(from, to)
  }

  expect view.out_of_place() == 8
}
