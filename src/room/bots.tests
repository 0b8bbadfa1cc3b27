import ../recipes

fn room_with_bots(people: [Str], levels: [Level], edit rng: random.Rng) -> Room {
  var room = new()
  for name in people { room.join(name) }
  for level in levels { room.act(people[0], :add_bot(level), noon, edit rng) }
  room.act(people[0], :start(10), noon, edit rng)
  room
}

test "computer players finish a game, act only when their alarm rings, and name no card early" {
  levels: [Level; 3] = each([:easy, :easy, :easy], [:easy, :hard, :hard], [:hard, :hard, :hard])
  var rng = random.new(1), room = room_with_bots(["ann"], levels, edit rng), now = noon
  while copy room.game() is some(playing) {
    told = room.take_output("ann").text
    for player in playing.players {
      if player.name != "ann" { expect not player.hand.any(card => told.contains(card.name)) }
    }

    before = copy room
    if playing.current().name == "ann" {
      room.run_bot(now + 1h, edit rng)
      expect room == before and room.bot_alarm() is none and room.clock_alarm() is none
      room.act("ann", :done, now, edit rng)
      continue
    }

    alarm = room.bot_alarm() else panic("no alarm is set")
    room.run_bot(alarm - 1ms, edit rng)
    expect room == before and 500ms <= alarm - now <= 1500ms
    now = alarm
    room.run_bot(now, edit rng)
    expect room.game() != before.game() and now < noon + 10m
  }

  expect room.take_output("ann").text.ends_with("! Type start to play again.\n")
}

test "a computer player keeps to its plan through other players' turns" {
  var followed = 0
  for seed in 0..8 {
    var rng = random.new(seed), room = room_with_bots(["ann"], [:hard], edit rng), now = noon

    // The frame is a thin ring, which it takes several moves to draw in.
    for move in recipes.moves_to(:frame) {
      name = copy room.playing().current().name
      for action in [Action.move(move), :done] { room.act(name, action, now, edit rng) }
    }

    while copy room.game() is some(playing) {
      planned = room.seats.bot_named("hardbot-1")?.plan.next_move(playing.clay)
      _ = room.take_output("ann")
      now += 1s
      room.act("ann", :done, now, edit rng)
      room.run_bot(now, edit rng)
      told = room.take_output("ann").text
      if planned is some(move) and told.contains(" moved ") {
        expect told.contains("hardbot-1 moved {move.from.name()} to {move.to.name()}.")
        followed += 1
      }

      expect now < noon + 2m
    }
  }

  expect followed > 0
}

test "a server that's overloaded doesn't put a computer player out" {
  var rng = random.new(1), room = room_with_bots(["ann", "bob"], [:easy], edit rng), now = noon
  for _ in 0..9 {
    name = copy room.playing().current().name
    if name == "easybot-1" {
      now += 10s
      expect room.run_clock(now) is none
    } else {
      room.act(name, :done, now, edit rng)
    }
  }

  expect room.take_output("ann").text.count("easybot-1 ran out of time.") == 3
}
