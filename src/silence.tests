import random
import ./room

test "the hour of silence starts again with my turn, even if the one before it took no time" {
  start = MonotonicTime.distant_past() + 12h
  var rng = random.new(1), studio = room.new(), silence = Silence(start)
  for name in ["ann", "bob"] { studio.join(name) }
  studio.act("ann", :start(1800), start, edit rng)
  (first, second) = if studio.standing("ann") is :waiting { ("bob", "ann") } else { ("ann", "bob") }
  silence.note_standing(studio.standing(first), start)

  // The second passes before the first's connection has seen that it was waiting.
  _ = studio.run_clock(start + 30m)
  studio.act(second, :done, start + 30m, edit rng)
  silence.note_standing(studio.standing(first), start + 30m)
  expect silence.limit() == forever

  // The hour only applies once the turn has no clock, but it still runs from when the turn began.
  studio.leave(second, start + 40m)
  silence.note_standing(studio.standing(first), start + 40m)
  expect silence.limit() == 90m
}
