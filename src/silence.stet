// How long a client may say nothing before it's disconnected.
import ./room { Standing }

pub const max_silence = 1h

// The hour starts again with each line, and whenever the client's turn or game begins or ends. It
// goes by the real time, so it's kept out of a timed turn, which a stall can make longer than that.
pub type Silence { last_line_at: MonotonicTime, since: MonotonicTime, standing: Standing }

pub fn Silence.new(now: MonotonicTime) -> Silence {
  Silence { last_line_at: now, since: now, standing: :between_games }
}

pub fn Silence.note_line(edit self, now: MonotonicTime) {
  @last_line_at = now
  @since = now
}

pub fn Silence.note_standing(edit self, standing: Standing, now: MonotonicTime) {
  is_same_turn =
    standing is :to_play(began, _) and @standing is :to_play(known, _) and began == known
  if standing != @standing and not is_same_turn { @since = now }
  @standing = standing
}

// This is counted from the client's last line, as a connection's idle timeout is.
pub fn Silence.limit(self) -> Duration {
  match @standing {
    :waiting | :to_play(_, true) => forever
    :to_play(_, false) | :between_games => (@since - @last_line_at) + max_silence
  }
}
