// Proves that what one person, the viewer, is told doesn't depend on the cards that others hold.
// Each function here takes two rooms that look alike to the viewer, does the same thing in both,
// and claims that they still do. Nothing calls them, so add one for any new way to change a room.
part of room

// The rooms differ at most in other players' cards and plans, and in what they have been told.
spec fn Room.looks_like(self, other: Room, viewer: Str) -> Bool {
  @seats.look_like(other.seats, viewer)
    and @game_looks_like(other, viewer)
    and @session?.clock == other.session?.clock
}

spec fn Room.game_looks_like(self, other: Room, viewer: Str) -> Bool {
  match (@game(), other.game()) {
    (some(a), some(b)) => a.looks_like(b, viewer)
    (none, none) => true
    else => false
  }
}

// Only its holder's claim gives a card away. This says whether the action is a claim that succeeds
// in just one of the rooms.
spec fn gives_away(a: Room, b: Room, name: Str, action: Action) -> Bool {
  action is :claim_card(card)
    and a.game() is some(x)
    and b.game() is some(y)
    and x.current().name == name
    and game.can_be_laid_close(x.clay, card, x.allowance)
    and x.current().hand.has(card) != y.current().hand.has(card)
}

// This covers every action by anyone, whether or not it's refused.
pub fn acting_keeps_secrets(
  edit a: Room,
  edit b: Room,
  viewer: Str,
  name: Str,
  action: Action,
  now: MonotonicTime,
  edit rng: random.Rng,
  edit other_rng: random.Rng,
) -> ProofOnly<Bool> {
  proved require a.looks_like(b, viewer), not gives_away(a, b, name, action)
  claim result

  // One proof for them all would be too long a search.
  match action {
    :add_bot(_) | :drop_bot(_) =>
      seating_keeps_secrets(edit a, edit b, viewer, name, action, now, edit rng)
    :start(seconds) =>
      starting_keeps_secrets(edit a, edit b, viewer, name, seconds, now, edit rng, edit other_rng)
    :look | :hand | :fit(_) =>
      asking_keeps_secrets(edit a, edit b, viewer, name, action, now, edit rng)
    :move(move) => moving_keeps_secrets(edit a, edit b, viewer, name, move, now, edit rng)
    :undo => undoing_keeps_secrets(edit a, edit b, viewer, name, now, edit rng)
    :claim_card(card) => claiming_keeps_secrets(edit a, edit b, viewer, name, card, now, edit rng)
    :done => passing_keeps_secrets(edit a, edit b, viewer, name, now, edit rng)
  }
}

fn seating_keeps_secrets(
  edit a: Room,
  edit b: Room,
  viewer: Str,
  name: Str,
  action: Action,
  now: MonotonicTime,
  edit rng: random.Rng,
) -> ProofOnly<Bool> {
  proved require a.looks_like(b, viewer), action is :add_bot(_) | :drop_bot(_)
  claim result

  proof seats.compare(a.seats, b.seats, viewer)
  a.act(name, action, now, edit rng)
  b.act(name, action, now, edit rng)
  proof_only(a.looks_like(b, viewer))
}

// The two rooms get deals of their own, which may be any that differ only in other people's cards.
fn starting_keeps_secrets(
  edit a: Room,
  edit b: Room,
  viewer: Str,
  name: Str,
  seconds: TurnSeconds,
  now: MonotonicTime,
  edit rng: random.Rng,
  edit other_rng: random.Rng,
) -> ProofOnly<Bool> {
  proved require a.looks_like(b, viewer)
  claim result

  proof seats.compare(a.seats, b.seats, viewer)
  a.act(name, :start(seconds), now, edit rng)
  b.act(name, :start(seconds), now, edit other_rng)
  prove a.session?.clock == b.session?.clock
  proof if a.game_looks_like(b, viewer) {
    prove if a.game() is some(x) and b.game() is some(y) {
      if wording.started(x, name) returns one and wording.started(y, name) returns other {
        one == other
      }
    }
  }

  proof_only(a.looks_like(b, viewer) or not a.game_looks_like(b, viewer))
}

fn asking_keeps_secrets(
  edit a: Room,
  edit b: Room,
  viewer: Str,
  name: Str,
  action: Action,
  now: MonotonicTime,
  edit rng: random.Rng,
) -> ProofOnly<Bool> {
  proved require a.looks_like(b, viewer), action is :look | :hand | :fit(_)
  claim result

  a.act(name, action, now, edit rng)
  b.act(name, action, now, edit rng)
  proof compare_games(a, b, viewer)
  proof_only(a.looks_like(b, viewer))
}

fn moving_keeps_secrets(
  edit a: Room,
  edit b: Room,
  viewer: Str,
  name: Str,
  move: Move,
  now: MonotonicTime,
  edit rng: random.Rng,
) -> ProofOnly<Bool> {
  proved require a.looks_like(b, viewer)
  claim result

  a.act(name, :move(move), now, edit rng)
  b.act(name, :move(move), now, edit rng)

  // These aren't needed, but they make the search much shorter.
  proof if a.game() is some(x) and b.game() is some(y) {
    prove x.looks_like(y, viewer)
    prove x.moves_left == y.moves_left and x.current().name == y.current().name
    prove a.session?.clock == b.session?.clock
    prove if wording.moved(x, name, move) returns one
        and wording.moved(y, name, move) returns other {
      one == other
    }
  }

  proof compare_games(a, b, viewer)
  proof_only(a.looks_like(b, viewer))
}

fn undoing_keeps_secrets(
  edit a: Room,
  edit b: Room,
  viewer: Str,
  name: Str,
  now: MonotonicTime,
  edit rng: random.Rng,
) -> ProofOnly<Bool> {
  proved require a.looks_like(b, viewer)
  claim result

  a.act(name, :undo, now, edit rng)
  b.act(name, :undo, now, edit rng)
  proof compare_games(a, b, viewer)
  proof_only(a.looks_like(b, viewer))
}

fn claiming_keeps_secrets(
  edit a: Room,
  edit b: Room,
  viewer: Str,
  name: Str,
  card: Card,
  now: MonotonicTime,
  edit rng: random.Rng,
) -> ProofOnly<Bool> {
  proved require a.looks_like(b, viewer), not gives_away(a, b, name, :claim_card(card))
  claim result

  a.act(name, :claim_card(card), now, edit rng)
  b.act(name, :claim_card(card), now, edit rng)
  proof compare_games(a, b, viewer)
  proof_only(a.looks_like(b, viewer))
}

fn passing_keeps_secrets(
  edit a: Room,
  edit b: Room,
  viewer: Str,
  name: Str,
  now: MonotonicTime,
  edit rng: random.Rng,
) -> ProofOnly<Bool> {
  proved require a.looks_like(b, viewer)
  claim result

  a.act(name, :done, now, edit rng)
  b.act(name, :done, now, edit rng)
  proof compare_games(a, b, viewer)
  proof_only(a.looks_like(b, viewer))
}

pub fn leaving_keeps_secrets(
  edit a: Room,
  edit b: Room,
  viewer: Str,
  name: Str,
  now: MonotonicTime,
) -> ProofOnly<Bool> {
  proved require a.looks_like(b, viewer)
  claim result

  a.leave(name, now)
  b.leave(name, now)
  proof compare_games(a, b, viewer)
  proof_only(a.looks_like(b, viewer))
}

// The alarms are set for the same times, and the clock puts out the same player.
pub fn timing_keeps_secrets(
  edit a: Room,
  edit b: Room,
  viewer: Str,
  now: MonotonicTime,
) -> ProofOnly<Bool> {
  proved require a.looks_like(b, viewer)
  claim result

  is_same_alarm = a.clock_alarm() == b.clock_alarm() and a.bot_alarm() == b.bot_alarm()
  is_same_dismissal = a.run_clock(now) == b.run_clock(now)
  proof compare_games(a, b, viewer)
  proof_only(is_same_alarm and is_same_dismissal and a.looks_like(b, viewer))
}

// A computer player does the same thing at the same time, and is left with the same plan, whatever
// cards the others hold. Its action then goes through Room.act, so acting_keeps_secrets covers what
// anyone is told of it.
pub proof fn bots_play_blind(a: Room, b: Room, now: MonotonicTime, seed: Int) {
  require a.game() is some(playing) and a.looks_like(b, playing.current().name)
  claim a.bot_choice(now, seed) == b.bot_choice(now, seed)

  prove identical(a.bot_to_play(), b.bot_to_play())

  if a.game() is some(x) and b.game() is some(y) { bot.view_hides_hands(x, y) }
}

// The refusals are compared too, since they go to someone who has no outbox.
pub fn joining_keeps_secrets(
  edit a: Room,
  edit b: Room,
  viewer: Str,
  name: Str,
) -> ProofOnly<Bool> {
  proved require a.looks_like(b, viewer)
  claim result

  prove a.refusal_of(name) == b.refusal_of(name)
  is_same_answer = a.try_to_join(name) == b.try_to_join(name)
  proof_only(is_same_answer and a.looks_like(b, viewer))
}

fn Room.try_to_join(edit self, name: Str) -> Refusal? {
  @join(name) catch refusal { return refusal }
  none
}

// What leaves the room for the viewer's connection is the same in both.
pub fn reading_keeps_secrets(
  edit a: Room,
  edit b: Room,
  viewer: Str,
  name: Str,
) -> ProofOnly<Bool> {
  proved require a.looks_like(b, viewer)
  claim result

  is_same_news = a.has_output(name) == b.has_output(name) and a.standing(name) == b.standing(name)
  is_same_output = a.take_output(name) == b.take_output(name)
  proof_only((name != viewer or (is_same_news and is_same_output)) and a.looks_like(b, viewer))
}

proof fn compare_games(a: Room, b: Room, viewer: Str) {
  require a.game_looks_like(b, viewer)
  claim if a.game() is some(x) and b.game() is some(y) { wording.reads_alike(x, y, viewer) }

  if a.game() is some(x) and b.game() is some(y) { wording.hides_hands(x, y, viewer) }
}
