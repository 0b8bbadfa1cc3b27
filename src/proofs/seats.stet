// What each change does to the seats. If two rooms get the same change, the lemmas show that their
// seats still look alike to the viewer, and the prover applies them by itself.
part of seats

// The seats differ at most in what others than the viewer have been told, and in their plans.
pub spec fn Seats.look_like(self, other: Seats, viewer: Str) -> Bool {
  opaque
  (a, b) = (@taken, other.taken)
  a.size == b.size and every i, seat in a {
    seat.name == b[i].name
      and (seat.name != viewer or seat.occupant == b[i].occupant)
      and match (seat.occupant, b[i].occupant) {
        (:person(_), :person(_)) => true
        (:computer(one), :computer(two)) => one.differs_at_most_in_plan(two)
        else => false
      }
  }
}

spec fn Seat.is_told(self, before: Seat, text: Str) -> Bool {
  @name == before.name and match before.occupant {
    :person(was) => @occupant is :person(unread) and unread.is_told(was, text)
    :computer(_) => @occupant == before.occupant
  }
}

pub spec fn Seats.has_told_one(self, before: Seats, name: Str, text: Str) -> Bool {
  opaque
  @taken.size == before.taken.size
    and before.taken.find_where(seat => seat.name == name) is some(at)
    and every i, seat in @taken {
      if i == at { seat.is_told(before.taken[i], text) } else { seat == before.taken[i] }
    }
}

pub spec fn Seats.has_told_all(self, before: Seats, text: Str) -> Bool {
  opaque
  @taken.size == before.taken.size
    and every i, seat in @taken { seat.is_told(before.taken[i], text) }
}

pub spec fn Seats.has_dealt_in(self, before: Seats, playing: Game) -> Bool {
  opaque
  @taken.size == before.taken.size and every i, seat in before.taken {
    if seat.occupant is :computer(was) {
      @taken[i].name == seat.name
        and @taken[i].occupant is :computer(player)
        and player.differs_at_most_in_plan(was)
        and player.plan == route.empty()
    } else if seat.name == playing.current().name {
      @taken[i] == seat
    } else {
      wording.hand(playing, seat.name) returns _
        and @taken[i].is_told(seat, wording.hand(playing, seat.name))
    }
  }
}

pub spec fn Seats.has_prompted(self, before: Seats, playing: Game, now: MonotonicTime) -> Bool {
  opaque
  @taken.size == before.taken.size
    and before.taken.find_where(seat => seat.name == playing.current().name) is some(at)
    and (every i, seat in @taken { i == at or seat == before.taken[i] })
    and @taken[at].name == before.taken[at].name
    and match before.taken[at].occupant {
      :person(_) => wording.prompt(playing) returns _
        and @taken[at].is_told(before.taken[at], wording.prompt(playing))
      :computer(was) => @taken[at].occupant is :computer(player) and player.has_paused(was, now)
    }
}

spec fn Seats.plus(self, newcomer: Seat) -> Seats { Seats { taken: @taken + [newcomer] } }

spec fn Seats.without(self, at: Int) -> Seats { Seats { taken: @taken.without(at) } }

pub spec fn Seats.has_added(self, before: Seats, newcomer: Seat) -> Bool {
  opaque
  seated = before.plus(newcomer)
  wording.joined(newcomer.name, seated.names()) returns _
    and @has_told_all(seated, wording.joined(newcomer.name, seated.names()))
}

pub spec fn Seats.has_made_way(self, before: Seats) -> Bool {
  opaque
  if before.is_full() {
    before.taken.find_max_by(seat => seat.number() else 0) is some(at)
      and @has_told_all(before.without(at), wording.left(before.taken[at].name))
  } else {
    identical(self, before)
  }
}

pub spec fn Seats.has_removed(self, before: Seats, name: Str) -> Bool {
  opaque
  before.taken.find_where(seat => seat.name == name) is some(at)
    and if every i, seat in before.taken { i == at or not seat.is_person() } {
      @taken.is_empty()
    } else {
      @has_told_all(before.without(at), wording.left(name))
    }
}

pub proof fn telling_one(
  a: Seats,
  b: Seats,
  old_a: Seats,
  old_b: Seats,
  name_a: Str,
  name_b: Str,
  text_a: Str,
  text_b: Str,
  viewer: Str,
) {
  about old_a.look_like(old_b, viewer),
    a.has_told_one(old_a, name_a, text_a),
    b.has_told_one(old_b, name_b, text_b)

  require old_a.look_like(old_b, viewer),
    a.has_told_one(old_a, name_a, text_a),
    b.has_told_one(old_b, name_b, text_b)
  require name_a == name_b, name_a != viewer or text_a == text_b

  claim a.look_like(b, viewer)
}

pub proof fn telling_all(
  a: Seats,
  b: Seats,
  old_a: Seats,
  old_b: Seats,
  text_a: Str,
  text_b: Str,
  viewer: Str,
) {
  about old_a.look_like(old_b, viewer), a.has_told_all(old_a, text_a), b.has_told_all(old_b, text_b)

  require old_a.look_like(old_b, viewer),
    a.has_told_all(old_a, text_a),
    b.has_told_all(old_b, text_b)
  require text_a == text_b

  claim a.look_like(b, viewer)
}

pub proof fn dealing_in(
  a: Seats,
  b: Seats,
  old_a: Seats,
  old_b: Seats,
  game_a: Game,
  game_b: Game,
  viewer: Str,
) {
  about old_a.look_like(old_b, viewer), a.has_dealt_in(old_a, game_a), b.has_dealt_in(old_b, game_b)

  require old_a.look_like(old_b, viewer),
    a.has_dealt_in(old_a, game_a),
    b.has_dealt_in(old_b, game_b)
  require game_a.looks_like(game_b, viewer)

  claim a.look_like(b, viewer)
}

pub proof fn prompting(
  a: Seats,
  b: Seats,
  old_a: Seats,
  old_b: Seats,
  game_a: Game,
  game_b: Game,
  now: MonotonicTime,
  viewer: Str,
) {
  about old_a.look_like(old_b, viewer),
    a.has_prompted(old_a, game_a, now),
    b.has_prompted(old_b, game_b, now)

  require old_a.look_like(old_b, viewer),
    a.has_prompted(old_a, game_a, now),
    b.has_prompted(old_b, game_b, now)
  require game_a.looks_like(game_b, viewer)

  claim a.look_like(b, viewer)

  name = game_a.current().name
  if name == viewer { wording.hides_hands(game_a, game_b, name) }
}

pub proof fn adding(
  a: Seats,
  b: Seats,
  old_a: Seats,
  old_b: Seats,
  seat_a: Seat,
  seat_b: Seat,
  viewer: Str,
) {
  about old_a.look_like(old_b, viewer), a.has_added(old_a, seat_a), b.has_added(old_b, seat_b)

  require old_a.look_like(old_b, viewer), a.has_added(old_a, seat_a), b.has_added(old_b, seat_b)
  require seat_a == seat_b

  claim a.look_like(b, viewer) and a.taken.size == b.taken.size
}

pub proof fn making_way(a: Seats, b: Seats, old_a: Seats, old_b: Seats, viewer: Str) {
  about old_a.look_like(old_b, viewer), a.has_made_way(old_a), b.has_made_way(old_b)

  require old_a.look_like(old_b, viewer), a.has_made_way(old_a), b.has_made_way(old_b)

  claim a.look_like(b, viewer)

  if old_a.taken.find_max_by(seat => seat.number() else 0) is some(at) {
    unseating(old_a, old_b, at, viewer)
  }
}

pub proof fn removing(a: Seats, b: Seats, old_a: Seats, old_b: Seats, name: Str, viewer: Str) {
  about old_a.look_like(old_b, viewer), a.has_removed(old_a, name), b.has_removed(old_b, name)

  require old_a.look_like(old_b, viewer), a.has_removed(old_a, name), b.has_removed(old_b, name)

  claim a.look_like(b, viewer)

  if old_a.taken.find_where(seat => seat.name == name) is some(at) {
    unseating(old_a, old_b, at, viewer)
  }
}

proof fn unseating(a: Seats, b: Seats, at: Int, viewer: Str) {
  require a.look_like(b, viewer), 0 <= at < a.taken.size
  claim a.without(at).look_like(b.without(at), viewer)
}

pub proof fn telling_all_keeps_people(seats: Seats, before: Seats, text: Str) {
  about seats.has_told_all(before, text)

  require seats.has_told_all(before, text)

  claim seats.taken.count(seat => seat.is_person()) == before.taken.count(seat => seat.is_person())
}

pub proof fn telling_one_keeps_people(seats: Seats, before: Seats, name: Str, text: Str) {
  about seats.has_told_one(before, name, text)

  require seats.has_told_one(before, name, text)

  claim seats.taken.count(seat => seat.is_person()) == before.taken.count(seat => seat.is_person())
}

pub proof fn compare(a: Seats, b: Seats, viewer: Str) {
  require a.look_like(b, viewer)
  claim a.taken.count(seat => seat.is_person()) == b.taken.count(seat => seat.is_person())
  claim a.taken.find_max_by(seat => seat.number() else 0)
    == b.taken.find_max_by(seat => seat.number() else 0)
  claim free_number(a.taken) == free_number(b.taken)
  claim a.names() == b.names() and a.taken.size == b.taken.size
}
