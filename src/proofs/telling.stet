// What telling people something does to their outboxes. If the viewer is told the same in two
// rooms, the lemmas show that the seats still look alike, and the prover applies them by itself.
part of room

spec fn Seat.is_told(self, before: Seat, text: Str) -> Bool {
  was = before.outbox
  is_full = was.text.size + text.size > max_outbox_size
  @name == before.name
    and @bot == before.bot
    and if was.is_last {
      @outbox == was
    } else {
      @outbox.is_last == is_full
        and @outbox.text == was.text + if is_full { farewell } else { text }
    }
}

spec fn one_is_told(seats: [Seat], before: [Seat], name: Str, text: Str) -> Bool {
  opaque
  seats.size == before.size
    and before.find_where(seat => seat.name == name) is some(at)
    and every i, seat in seats {
      if i == at { seat.is_told(before[i], text) } else { seat == before[i] }
    }
}

spec fn all_are_told(seats: [Seat], before: [Seat], text: Str) -> Bool {
  opaque
  seats.size == before.size and every i, seat in seats { seat.is_told(before[i], text) }
}

spec fn hands_are_shown(seats: [Seat], before: [Seat], playing: Game) -> Bool {
  opaque
  seats.size == before.size and every i, seat in before {
    if seat.name == playing.current().name {
      seats[i] == seat
    } else {
      wording.hand(playing, seat.name) returns _
        and seats[i].is_told(seat, wording.hand(playing, seat.name))
    }
  }
}

proof fn telling_one(
  a: [Seat],
  b: [Seat],
  old_a: [Seat],
  old_b: [Seat],
  name_a: Str,
  name_b: Str,
  text_a: Str,
  text_b: Str,
  viewer: Str,
) {
  about seats_look_alike(old_a, old_b, viewer),
    one_is_told(a, old_a, name_a, text_a),
    one_is_told(b, old_b, name_b, text_b)

  require seats_look_alike(old_a, old_b, viewer),
    one_is_told(a, old_a, name_a, text_a),
    one_is_told(b, old_b, name_b, text_b)
  require name_a == name_b, name_a != viewer or text_a == text_b

  claim seats_look_alike(a, b, viewer)
}

proof fn telling_all(
  a: [Seat],
  b: [Seat],
  old_a: [Seat],
  old_b: [Seat],
  text_a: Str,
  text_b: Str,
  viewer: Str,
) {
  about seats_look_alike(old_a, old_b, viewer),
    all_are_told(a, old_a, text_a),
    all_are_told(b, old_b, text_b)

  require seats_look_alike(old_a, old_b, viewer),
    all_are_told(a, old_a, text_a),
    all_are_told(b, old_b, text_b)
  require text_a == text_b

  claim seats_look_alike(a, b, viewer)
}

proof fn showing_hands(
  a: [Seat],
  b: [Seat],
  old_a: [Seat],
  old_b: [Seat],
  game_a: Game,
  game_b: Game,
  viewer: Str,
) {
  about seats_look_alike(old_a, old_b, viewer),
    hands_are_shown(a, old_a, game_a),
    hands_are_shown(b, old_b, game_b)

  require seats_look_alike(old_a, old_b, viewer),
    hands_are_shown(a, old_a, game_a),
    hands_are_shown(b, old_b, game_b)
  require game_a.looks_like(game_b, viewer)

  claim seats_look_alike(a, b, viewer)
}

proof fn telling_all_keeps_people(seats: [Seat], before: [Seat], text: Str) {
  about all_are_told(seats, before, text)

  require all_are_told(seats, before, text)

  claim seats.count(seat => seat.bot is none) == before.count(seat => seat.bot is none)
}

proof fn telling_one_keeps_people(seats: [Seat], before: [Seat], name: Str, text: Str) {
  about one_is_told(seats, before, name, text)

  require one_is_told(seats, before, name, text)

  claim seats.count(seat => seat.bot is none) == before.count(seat => seat.bot is none)
}
