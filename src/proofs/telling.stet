// What telling people something does to their outboxes. If the viewer is told the same in two
// rooms, the lemmas show that the seats still look alike, and the prover applies them by itself.
part of room

spec fn Outbox.is_told(self, before: Outbox, text: Str) -> Bool {
  is_full = before.text.size + text.size > max_outbox_size
  if before.is_last {
    self == before
  } else {
    @is_last == is_full and @text == before.text + if is_full { farewell } else { text }
  }
}

spec fn Seat.is_told(self, before: Seat, text: Str) -> Bool {
  @name == before.name and match before.occupant {
    :person(was) => @occupant is :person(outbox) and outbox.is_told(was, text)
    :computer(_) => @occupant == before.occupant
  }
}

spec fn one_is_told(seats: [Seat], before: [Seat], name: Str, text: Str) -> Bool {
  opaque
  seats.size == before.size
    and before.find_where(seat => seat.name == name) is some(at)
    and every i, seat in seats {
      if i == at { seat.is_told(before[i], text) } else { seat == before[i] }
    }
}

spec fn all_are_told(seats: [Seat], before: [Seat], text: Str) -> Bool {
  opaque
  seats.size == before.size and every i, seat in seats { seat.is_told(before[i], text) }
}

spec fn are_dealt_in(seats: [Seat], before: [Seat], playing: Game) -> Bool {
  opaque
  seats.size == before.size and every i, seat in before {
    if seat.occupant is :computer(was) {
      seats[i].name == seat.name
        and seats[i].occupant is :computer(player)
        and player.differs_at_most_in_plan(was)
        and player.plan == route.empty()
    } else if seat.name == playing.current().name {
      seats[i] == seat
    } else {
      wording.hand(playing, seat.name) returns _
        and seats[i].is_told(seat, wording.hand(playing, seat.name))
    }
  }
}

proof fn telling_one(
  a: [Seat],
  b: [Seat],
  old_a: [Seat],
  old_b: [Seat],
  name_a: Str,
  name_b: Str,
  text_a: Str,
  text_b: Str,
  viewer: Str,
) {
  about seats_look_alike(old_a, old_b, viewer),
    one_is_told(a, old_a, name_a, text_a),
    one_is_told(b, old_b, name_b, text_b)

  require seats_look_alike(old_a, old_b, viewer),
    one_is_told(a, old_a, name_a, text_a),
    one_is_told(b, old_b, name_b, text_b)
  require name_a == name_b, name_a != viewer or text_a == text_b

  claim seats_look_alike(a, b, viewer)
}

proof fn telling_all(
  a: [Seat],
  b: [Seat],
  old_a: [Seat],
  old_b: [Seat],
  text_a: Str,
  text_b: Str,
  viewer: Str,
) {
  about seats_look_alike(old_a, old_b, viewer),
    all_are_told(a, old_a, text_a),
    all_are_told(b, old_b, text_b)

  require seats_look_alike(old_a, old_b, viewer),
    all_are_told(a, old_a, text_a),
    all_are_told(b, old_b, text_b)
  require text_a == text_b

  claim seats_look_alike(a, b, viewer)
}

proof fn dealing_in(
  a: [Seat],
  b: [Seat],
  old_a: [Seat],
  old_b: [Seat],
  game_a: Game,
  game_b: Game,
  viewer: Str,
) {
  about seats_look_alike(old_a, old_b, viewer),
    are_dealt_in(a, old_a, game_a),
    are_dealt_in(b, old_b, game_b)

  require seats_look_alike(old_a, old_b, viewer),
    are_dealt_in(a, old_a, game_a),
    are_dealt_in(b, old_b, game_b)
  require game_a.looks_like(game_b, viewer)

  claim seats_look_alike(a, b, viewer)
}

proof fn telling_all_keeps_people(seats: [Seat], before: [Seat], text: Str) {
  about all_are_told(seats, before, text)

  require all_are_told(seats, before, text)

  claim seats.count(seat => seat.is_person()) == before.count(seat => seat.is_person())
}

proof fn telling_one_keeps_people(seats: [Seat], before: [Seat], name: Str, text: Str) {
  about one_is_told(seats, before, name, text)

  require one_is_told(seats, before, name, text)

  claim seats.count(seat => seat.is_person()) == before.count(seat => seat.is_person())
}
