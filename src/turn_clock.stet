// How long a turn may take. A clock is given the time, and knows nothing of the clay or the cards.

pub const least_seconds = 10
pub const most_seconds = 1800
pub const usual_seconds = 300

// A player is told when they have this long left, unless turns are short.
pub const warning_seconds = 30
const least_seconds_to_warn = 60

pub type TurnSeconds = Int where least_seconds <= it <= most_seconds

pub type TurnClock {
  pub readonly seconds: TurnSeconds,  // for each turn
  pub readonly began_at: MonotonicTime = MonotonicTime.distant_past(),
  has_warned: Bool = false,

  // Those who missed their last turn, and haven't played since.
  pub readonly absent: List<Text> = [],
}

pub fn new(seconds: TurnSeconds) -> TurnClock { TurnClock { seconds } }

pub fn TurnClock.begin_turn(edit self, now: MonotonicTime) {
  @began_at = now
  @has_warned = false
}

pub fn TurnClock.ends_at(self) -> MonotonicTime { @began_at + Duration.from_seconds(@seconds) }

// The game's turns are as long as they were, and this one is timed from that moment.
pub spec fn TurnClock.runs_from(self, moment: MonotonicTime, before: TurnClock) -> Bool {
  @began_at == moment and @seconds == before.seconds
}

// When to warn the player, or if there's no warning to come, when to end their turn.
pub fn TurnClock.next_alarm(self) -> MonotonicTime {
  if @has_warned or @seconds < least_seconds_to_warn { return @ends_at() }
  @ends_at() - Duration.from_seconds(warning_seconds)
}

pub fn TurnClock.note_warning(edit self) { @has_warned = true }

pub fn TurnClock.note_miss(edit self, name: Str) { @absent.push(name) }

pub fn TurnClock.note_play(edit self, name: Str) { @absent.retain(each => each != name) }
