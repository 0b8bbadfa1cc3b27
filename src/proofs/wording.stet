part of wording

// The viewer would be given the same words about either game.
pub spec fn reads_alike(a: Game, b: Game, viewer: Str) -> Bool {
  (if overview(a) returns x and overview(b) returns y { x == y })
    and (if whose_turn(a) returns x and whose_turn(b) returns y { x == y })
    and (if hand(a, viewer) returns x and hand(b, viewer) returns y { x == y })
    and (if a.current().name == viewer and prompt(a) returns x and prompt(b) returns y { x == y })
    and every card: Card {
      if comparison(a, card) returns x and comparison(b, card) returns y { x == y }
    }
}

pub proof fn hides_hands(a: Game, b: Game, viewer: Str) {
  require a.looks_like(b, viewer)
  claim reads_alike(a, b, viewer)
}
