// When a room's turn runs out, and what comes of that.
part of room

pub fn Room.is_timed(self) -> Bool { @session is not none and session.is_timed(@seats) }

// Two or more people are playing, and the turn has had all of its time.
spec fn Room.is_overdue(self, now: MonotonicTime) -> Bool {
  @session is some(playing)
    and @seats.taken.count(seat => seat.is_person()) >= 2
    and now >= playing.clock.began_at + playing.clock.seconds * 1s
}

// When run_clock will next have something to do, if nobody does anything first.
pub fn Room.clock_alarm(self) -> MonotonicTime? {
  // No turn can outlast its time without an alarm.
  claim every now: MonotonicTime {
    if @is_overdue(now) { result is some(alarm) and alarm <= now }
  }

  if @is_timed() { @session?.clock.next_alarm() } else { none }
}

// Warns the player whose turn it is, or ends their turn, if it's time to. Returns their name if
// they've now missed two in a row. They've been told so, and the caller has to make them leave.
pub fn Room.run_clock(edit self, now: MonotonicTime) -> Text? {
  // A turn that has time left goes on as it was, and so does a lone player's.
  claim if not (old self).is_overdue(now) {
    identical(@game(), (old self).game())
      and result is none
      and if old @session is some(before) and @session is some(after) {
        after.clock.runs_from(before.clock.began_at, before.clock)
          and after.clock.absent == before.clock.absent
      }
  }

  // Any other ends as a pass would end it. However late this call is, the next one is whole.
  claim if (old self).is_overdue(now) and old @session is some(before) {
    (name, absent) = (before.game.current().name, before.clock.absent)
    is_missed = not before.game.has_moved and (old self).bot_to_play() is none
    @session is some(after)
      and after.game.is_after_pass(before.game)
      and after.clock.runs_from(now, before.clock)
      and after.clock.absent == (if is_missed { absent + [name] } else { absent })
      and (result is not none) == (is_missed and absent.has(name))
      and (result is none or result == name)
  }

  edit playing = @session else return none
  if not session.is_timed(@seats) or now < playing.clock.next_alarm() { return none }
  if now >= playing.clock.ends_at() { return playing.time_out(edit @seats, now) }
  playing.warn(edit @seats)
  none
}
