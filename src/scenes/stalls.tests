// What the clock does when the server stands still.
import tasks
import server/scenarios { checkpoint, wait, write_bytes_until }
import ../main { with_server }
import ./helpers { heard_by, runs_out, send, start_game }

// Stops the server as SIGSTOP does, and returns at once.
fn stall(time: Duration) { scenarios.main_host().pause(time) }

// Waits for it through any stalls.
fn next_news(name: Str) -> Text {
  write_bytes_until(name, "", 10m, reply => reply.bytes() != "").bytes().utf8_lossy()
}

type RunningMs = Int where 1 <= it <= 19_000
type StalledMs = Int where 2_001 <= it <= 70_000
data Stall { after_ms: RunningMs, for_ms: StalledMs }
type Stalls = List<Stall> where it.size <= 3

// How long the server has run for, this long after the first of the stalls' periods began.
fn running_ms(stalls: [Stall], elapsed_ms: Int) -> Int {
  var at = 0, stalled = 0
  for each in stalls {
    at += each.after_ms
    stalled += (elapsed_ms - at).clamp(0, each.for_ms)
    at += each.for_ms
  }

  elapsed_ms - stalled
}

test "a move that's sent while the server stands still is made, and the turn goes on"
    with scenarios {
  with_server(() => {
    game = start_game(seconds: 10)
    (first, second) = game.pair()
    game.wait_until(1s)
    stall(11s)
    reply = send(first, "move 4b2 5c3\n", until: " left.\n")
    expect reply.starts_with("{first} moved 4b2 to 5c3.\n")
    expect reply.ends_with("You have 1 move left.\n")
    expect heard_by(second).starts_with("{first} moved 4b2 to 5c3.\n")

    game.wait_until(20.9s)
    expect heard_by(first) == ""
    expect next_news(first) == runs_out(first, second)
    ran_out_at = checkpoint().at
    expect ran_out_at - game.started_at <= 22_000
    expect next_news(first).starts_with(runs_out(second, first))
    expect 9_900 <= checkpoint().at - ran_out_at <= 10_100
  })
}

test "a stall doesn't make a second missed turn" with scenarios {
  with_server(() => {
    game = start_game(seconds: 10)
    (first, second) = game.pair()
    game.wait_until(11s)
    _ = send(second, "done\n")
    game.wait_until(12s)
    expect heard_by(first).ends_with("You have 2 moves left.\n")
    time = each(30s, 2h)
    stall(time)
    wait(time + 1s, jumps: 2)
    expect heard_by(first) == ""
    expect send(first, "done\n").starts_with("It's {second}'s turn.")
  })
}

test "whenever the server stalls, a turn and its warning go by the time that it has run" (
  stalls: Stalls,
) with scenarios {
  with_server(() => {
    game = start_game(seconds: 60)
    (first, second) = game.pair()
    game.wait_until(1s)
    tasks.all(
      () => {
        for (due_ms, news) in [
          (30_000, "You have 30 seconds left.\n"),
          (60_000, runs_out(first, second)),
        ] {
          expect next_news(first) == news
          late_ms = 1_000 + running_ms(stalls, checkpoint().at - game.started_at - 1_000) - due_ms
          expect 0 <= late_ms <= 200 + 800 * stalls.size
        }
      },
      () => {
        for each in stalls {
          _ = tasks.sleep(1ms * each.after_ms)
          stall(1ms * each.for_ms)
          _ = tasks.sleep(1ms * each.for_ms)
        }
      },
    )
  })
}
