// Moves that turn the doughnut into each card. A search found them, and they may not be the fewest.
import /test/helpers/clays
import ./cards { Card }
import ./lump { Move }

pub fn moves_to(card: Card) -> List<Move> {
  recipe(card).words().map(pair => clays.from_to(pair[..3], pair[4..]))
}

// The same moves undone, which lead back to the doughnut.
pub fn moves_from(card: Card) -> List<Move> {
  moves_to(card).reversed().map(move => Move { from: move.to, to: move.from })
}

fn recipe(card: Card) -> Str {
  match card {
    :mug => """
      4b2-5c3 4c6-5b5 4b4-5b3 4e6-5a5 4e2-5c5 4d2-5a3 4e4-5a4 4d6-5b4 4c2-5c4 4b6-4c4
      """
    :key => """
      4e2-4d4 4d2-4g4 4d6-4a6 4f3-4e7 4f5-4a2 4b4-4c4 4e3-4g5 4d5-4g6 4d3-4g7
      """
    :needle => """
      4e6-3b3 4e2-3a5 4b4-3d5 4d2-3c3 4d6-3d3 4c6-3b5 4f3-3c5 4c2-4d4 4e5-4g4 4e3-3d4
      4f5-3a3 4b2-3e4 4b6-3a4
      """
    :padlock => """
      4f3-5d3 4d5-5b2 4f4-5b3 4c5-5c3 4a5-5e3 4a4-5c2 4a3-5d2 4f5-5e2
      """
    :frame => """
      4d3-4a2 4c3-4b1 4d5-4c1 4b4-4e1 4c5-4f1 4e4-4f2 4e3-4a6 4b5-4d1 4c2-5f1 4b3-4a1
      4d2-3f1 4e2-4f6 4e5-5f6 4b2-3f6
      """
    :pipe => """
      4b6-4c4 4b2-3e3 4a4-5d3 4a3-5e3 4a5-3d3 4d2-3d5 4d6-5e5 4e6-3e5 4f3-5c3 4e2-3e4
      4c6-5e4 4b5-5c4 4b4-3c3 4f4-3c5 4f5-3c4 4c2-5c5 4b3-5d5
      """
    :basket => """
      4c5-3e6 4a3-5e4 4d3-3e5 4a4-5e6 4d5-3e4 4f3-5e5 4a5-5e3 4f5-3e3 4c3-3e2 4f4-5e2
      """
    :chair => """
      4d2-3d3 4c2-2d3 4b4-3d5 4b6-2e3 4f4-2f3 4e6-2d5 4c6-2e5 4d6-2f5 4b2-4d4 4e4-3d4
      4e2-2d4
      """
    :anchor => """
      4d2-4g4 4d6-4c7 4c2-4g5 4e2-4c4 4e6-4a6 4e4-4d4 4c3-4g3 4f4-4e4 4d3-4b7 4d5-4a2
      4c5-4a1 4b3-4b1 4c6-4a7 4b5-4c1
      """
    :hanger => """
      4f5-4a6 4b4-4c7 4b5-4b7 4f3-4b1 4e2-4a2 4c3-4a1 4e6-4c1 4c5-4g4 4b3-4a7 4b6-4g5
      4b2-4g6
      """
    :ring => """
      4d5-4g4 4c3-4a2 4b3-4g3 4b4-4g5 4c5-5f4 4d3-4a6 4b5-3f4
      """
    :bell => """
      4c6-5e3 4b6-5e5 4b4-4d4 4d6-4c4 4f4-3e4 4b2-3e5 4d2-5e4 4f3-3d4 4c2-5d4 4f5-3e3
      """
  }
}
