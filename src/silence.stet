// How long a client may say nothing before it's disconnected.
import ./room { Standing }

pub const max_silence = 1h

// The hour starts again with each line, and whenever the client's standing changes. It's longer
// than any timed turn, so in a game it only ever runs out for a lone player.
pub type Silence { last_line_at: MonotonicTime, since: MonotonicTime, standing: Standing }

pub fn new(now: MonotonicTime) -> Silence {
  Silence { last_line_at: now, since: now, standing: :between_games }
}

pub fn Silence.note_line(edit self, now: MonotonicTime) {
  @last_line_at = now
  @since = now
}

pub fn Silence.note_standing(edit self, standing: Standing, now: MonotonicTime) {
  if standing != @standing { @since = now }
  @standing = standing
}

// This is counted from the client's last line, as a connection's idle timeout is.
pub fn Silence.limit(self) -> Duration {
  match @standing {
    :waiting => forever
    :to_play(_) | :between_games => (@since - @last_line_at) + max_silence
  }
}
