// Games that look alike still do after the same play. The prover applies these lemmas by itself,
// and they keep its searches in secrecy.stet short.
part of game

pub proof fn loosening_hides_hands(a: Game, b: Game, old_a: Game, old_b: Game, viewer: Str) {
  about old_a.looks_like(old_b, viewer),
    a.is_after_turn_without_claim(old_a),
    b.is_after_turn_without_claim(old_b)

  require old_a.looks_like(old_b, viewer)
  require a.is_after_turn_without_claim(old_a), b.is_after_turn_without_claim(old_b)

  claim a.allowance == b.allowance and a.turns_without_claim == b.turns_without_claim
}

pub proof fn claiming_hides_hands(
  a: Game,
  b: Game,
  old_a: Game,
  old_b: Game,
  card: Card,
  viewer: Str,
) {
  about old_a.looks_like(old_b, viewer),
    a.is_after_claim(old_a, card),
    b.is_after_claim(old_b, card)

  require old_a.looks_like(old_b, viewer)
  require a.is_after_claim(old_a, card), b.is_after_claim(old_b, card)

  claim a.looks_like(b, viewer)
  claim a.winner()?.name == b.winner()?.name and a.winner()?.claimed == b.winner()?.claimed
}

pub proof fn moving_hides_hands(
  a: Game,
  b: Game,
  old_a: Game,
  old_b: Game,
  move: Move,
  viewer: Str,
) {
  about old_a.looks_like(old_b, viewer), a.is_after_move(old_a, move), b.is_after_move(old_b, move)

  require old_a.looks_like(old_b, viewer)
  require a.is_after_move(old_a, move), b.is_after_move(old_b, move)

  claim a.looks_like(b, viewer)
}

pub proof fn undoing_hides_hands(a: Game, b: Game, old_a: Game, old_b: Game, viewer: Str) {
  about old_a.looks_like(old_b, viewer), a.is_after_undo(old_a), b.is_after_undo(old_b)

  require old_a.looks_like(old_b, viewer)
  require a.is_after_undo(old_a), b.is_after_undo(old_b)

  claim a.looks_like(b, viewer)
}
