// What telling people something does to their outboxes. If the viewer is told the same in two
// rooms, the lemmas show that the seats still look alike, and the prover applies them by itself.
part of seats

// The seats differ at most in what others than the viewer have been told, and in their plans.
pub spec fn Seats.look_like(self, other: Seats, viewer: Str) -> Bool {
  opaque
  (a, b) = (@taken, other.taken)
  a.size == b.size and every i, seat in a {
    seat.name == b[i].name
      and (seat.name != viewer or seat.occupant == b[i].occupant)
      and match (seat.occupant, b[i].occupant) {
        (:person(_), :person(_)) => true
        (:computer(one), :computer(two)) => one.differs_at_most_in_plan(two)
        else => false
      }
  }
}

spec fn Seat.is_told(self, before: Seat, text: Str) -> Bool {
  @name == before.name and match before.occupant {
    :person(was) => @occupant is :person(unread) and unread.is_told(was, text)
    :computer(_) => @occupant == before.occupant
  }
}

pub spec fn Seats.has_told_one(self, before: Seats, name: Str, text: Str) -> Bool {
  opaque
  @taken.size == before.taken.size
    and before.taken.find_where(seat => seat.name == name) is some(at)
    and every i, seat in @taken {
      if i == at { seat.is_told(before.taken[i], text) } else { seat == before.taken[i] }
    }
}

pub spec fn Seats.has_told_all(self, before: Seats, text: Str) -> Bool {
  opaque
  @taken.size == before.taken.size
    and every i, seat in @taken { seat.is_told(before.taken[i], text) }
}

pub spec fn Seats.has_dealt_in(self, before: Seats, playing: Game) -> Bool {
  opaque
  @taken.size == before.taken.size and every i, seat in before.taken {
    if seat.occupant is :computer(was) {
      @taken[i].name == seat.name
        and @taken[i].occupant is :computer(player)
        and player.differs_at_most_in_plan(was)
        and player.plan == route.empty()
    } else if seat.name == playing.current().name {
      @taken[i] == seat
    } else {
      wording.hand(playing, seat.name) returns _
        and @taken[i].is_told(seat, wording.hand(playing, seat.name))
    }
  }
}

pub proof fn telling_one(
  a: Seats,
  b: Seats,
  old_a: Seats,
  old_b: Seats,
  name_a: Str,
  name_b: Str,
  text_a: Str,
  text_b: Str,
  viewer: Str,
) {
  about old_a.look_like(old_b, viewer),
    a.has_told_one(old_a, name_a, text_a),
    b.has_told_one(old_b, name_b, text_b)

  require old_a.look_like(old_b, viewer),
    a.has_told_one(old_a, name_a, text_a),
    b.has_told_one(old_b, name_b, text_b)
  require name_a == name_b, name_a != viewer or text_a == text_b

  claim a.look_like(b, viewer)
}

pub proof fn telling_all(
  a: Seats,
  b: Seats,
  old_a: Seats,
  old_b: Seats,
  text_a: Str,
  text_b: Str,
  viewer: Str,
) {
  about old_a.look_like(old_b, viewer), a.has_told_all(old_a, text_a), b.has_told_all(old_b, text_b)

  require old_a.look_like(old_b, viewer),
    a.has_told_all(old_a, text_a),
    b.has_told_all(old_b, text_b)
  require text_a == text_b

  claim a.look_like(b, viewer)
}

pub proof fn dealing_in(
  a: Seats,
  b: Seats,
  old_a: Seats,
  old_b: Seats,
  game_a: Game,
  game_b: Game,
  viewer: Str,
) {
  about old_a.look_like(old_b, viewer), a.has_dealt_in(old_a, game_a), b.has_dealt_in(old_b, game_b)

  require old_a.look_like(old_b, viewer),
    a.has_dealt_in(old_a, game_a),
    b.has_dealt_in(old_b, game_b)
  require game_a.looks_like(game_b, viewer)

  claim a.look_like(b, viewer)
}

pub proof fn telling_all_keeps_people(seats: Seats, before: Seats, text: Str) {
  about seats.has_told_all(before, text)

  require seats.has_told_all(before, text)

  claim seats.taken.count(seat => seat.is_person()) == before.taken.count(seat => seat.is_person())
}

pub proof fn telling_one_keeps_people(seats: Seats, before: Seats, name: Str, text: Str) {
  about seats.has_told_one(before, name, text)

  require seats.has_told_one(before, name, text)

  claim seats.taken.count(seat => seat.is_person()) == before.taken.count(seat => seat.is_person())
}

pub proof fn compare(a: Seats, b: Seats, viewer: Str) {
  require a.look_like(b, viewer)
  claim a.taken.count(seat => seat.is_person()) == b.taken.count(seat => seat.is_person())
  claim a.taken.find_max_by(seat => seat.number() else 0)
    == b.taken.find_max_by(seat => seat.number() else 0)
  claim free_number(a.taken) == free_number(b.taken)
}
