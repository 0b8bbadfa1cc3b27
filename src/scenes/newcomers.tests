// The limit on newcomers to a room, and waiting to join one.
import tasks
import server/scenarios { checkpoint, close, wait }
import ../main { with_server }
import ./helpers { bot_hint, connect, heard_by, join, send }

const bot_and_drop = "bot\ndrop easybot-1\n"

const too_busy =
  "Refused: too many players are coming and going in this room. Try again in a moment.\n"

const still_in_line = "That room is busy, so you're waiting in line to join it.\n"

// Visitors join the studio and quit, and read until they've heard these words. With no gap between
// them, the first few would fill the room, and the rest would be refused without a wait.
fn rush(count: Int, until: Str, gap: Duration = 10ms) -> List<Text> {
  tasks.map_index(count, i => {
    _ = tasks.sleep(gap * i)
    told = send("p{i}", "join studio p{i}\nquit\n", until)
    close("p{i}")
    told
  })
}

test "a flood of bot and drop doesn't put out someone who is slow to read" with scenarios {
  with_server(() => {
    _ = join("studio", "ann")
    _ = join("studio", "bob")
    var bob_heard = ""
    for _ in 0..20 { bob_heard.add(send("bob", bot_and_drop.repeat(150))) }

    ann_heard = send("ann", "start\n", until: "ann started a game.")
    expect not ann_heard.contains("Goodbye") and ann_heard.contains("ann started a game.")
    expect not ann_heard.contains("Refused")
    for news in ["easybot-1 joined.", "easybot-1 left."] {
      expect ann_heard.count(news) == bob_heard.count(news)
    }
  })
}

test "twenty pasted commands work at once, and only the sender hears that it's too many"
    with scenarios {
  with_server(() => {
    connect("ann")
    pair = "easybot-1 joined. In the room: ann, easybot-1.\neasybot-1 left.\n"
    expect send("ann", "join studio ann\n{bot_and_drop.repeat(10)}")
      == "ann joined. In the room: ann.\n{bot_hint}{pair.repeat(10)}"

    _ = join("studio", "bob")
    wait(1s)
    told = send("ann", bot_and_drop.repeat(50))
    expect told.count("easybot-1 joined.") == 40 and told.count(too_busy) == 10
    heard = heard_by("bob")
    expect heard.count("easybot-1 joined.") == 40 and heard.lines().size == 80
    expect send("ann", "bot\n") == "easybot-1 joined. In the room: ann, bob, easybot-1.\n"
  })
}

test "in a rush of visitors, each waits their turn, and nobody is refused or missed"
    with scenarios {
  with_server(() => {
    _ = join("studio", "ann")
    (visits, heard_early) = tasks.all(
      () => rush(200, "Goodbye.\n"),
      () => {
        // Other rooms don't wait, and a computer player can't go ahead of those who do.
        wait(2s)
        expect join("attic", "cy") == "cy joined. In the room: cy.\n{bot_hint}"
        send("ann", "bot\n", until: too_busy)
      },
    )

    expect visits.all(told => told.contains(" joined. ") and not told.contains("Refused"))
    expect visits.any(told => told.contains(still_in_line))
    heard = heard_early + heard_by("ann")
    expect heard.count(too_busy) == 1
    expect heard.lines().filter(line => line.ends_with(" left.")).join(" ")
      == List.filled_by(200, i => "p{i} left.").join(" ")
    expect join("studio", "bob") == "bob joined. In the room: ann, bob.\n"
  })
}

test "those who give up waiting to join don't hold up the rest for long" with scenarios {
  with_server(() => {
    _ = join("studio", "ann")
    _ = rush(500, "Welcome")
    started_at = checkpoint().at
    expect send("bob", "join studio bob\n", until: " joined. ").ends_with("room: ann, bob.\n")
    expect checkpoint().at - started_at <= 2_000
    heard = heard_by("ann")
    expect heard.count(" joined. ") == heard.count(" left.") + 1
  })
}

test "someone whose wait to join ends in a refusal may join another room" with scenarios {
  with_server(() => {
    _ = join("studio", "ann")
    connect("bob")
    (_, heard_early) = tasks.all(
      () => rush(200, "Goodbye.\n", gap: 1ms),
      () => {
        wait(500ms)
        expect send("bob", "join studio bob\n", until: "\n") == still_in_line
        heard = send("ann", "start\n", until: "You have 2 moves left.")
        expect send("bob", "", until: "Refused").replace(still_in_line, "")
          == "Refused: a game is under way in that room.\n"
        heard
      },
    )

    expect send("bob", "join attic bob\n") == "bob joined. In the room: bob.\n{bot_hint}"
    expect not (heard_early + heard_by("ann")).contains("bob")
  })
}
