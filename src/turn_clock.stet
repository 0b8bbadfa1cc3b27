// How long a turn may take. A clock is given the time, and knows nothing of the clay or the cards.

pub const least_seconds = 10
pub const most_seconds = 1800
pub const usual_seconds = 300

pub type TurnSeconds = Int where least_seconds <= it <= most_seconds

pub type TurnClock {
  pub readonly seconds: TurnSeconds,  // for each turn
  pub readonly began_at: MonotonicTime = MonotonicTime.distant_past(),
}

pub fn new(seconds: TurnSeconds) -> TurnClock { TurnClock { seconds } }

pub fn TurnClock.begin_turn(edit self, now: MonotonicTime) { @began_at = now }

pub fn TurnClock.ends_at(self) -> MonotonicTime { @began_at + Duration.from_seconds(@seconds) }
