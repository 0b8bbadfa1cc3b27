// When a room's computer players take their turns.
part of room

// When run_bot will next have something to do, if nobody does anything first.
pub fn Room.bot_alarm(self) -> MonotonicTime? {
  // No pause can outlast its time without an alarm.
  claim if @bot_to_play() is some(player) {
    result is some(alarm) and alarm <= player.paused_at + bot.pause
  }

  @bot_to_play()?.due_at()
}

// The computer player whose turn it is, if it's one's.
fn Room.bot_to_play(self) -> read Bot? {
  playing = try @game()
  @seats.bot_named(playing.current().name)
}

// If it's a computer player's turn, its pause is timed from that moment.
spec fn Room.pauses_from(self, moment: MonotonicTime) -> Bool {
  if @bot_to_play() is some(player) { player.paused_at == moment }
}

// It's a computer player's turn, and it has paused for long enough.
spec fn Room.is_bot_due(self, now: MonotonicTime) -> Bool {
  @game() is some(playing)
    and @seats.taken.find_where(seat => seat.name == playing.current().name) is some(at)
    and @seats.taken[at].occupant is :computer(player)
    and now >= player.paused_at + bot.pause
}

// If it's a computer player's turn and it has paused for long enough, it acts as a person would.
pub fn Room.run_bot(edit self, now: MonotonicTime, edit rng: random.Rng) {
  // It never acts in a person's turn, or before its pause is over.
  claim if not (old self).is_bot_due(now) { identical(self, old self) }

  // Otherwise it makes a move, a claim or a pass that the rules allow, and so the game goes on.
  claim if (old self).is_bot_due(now)
      and (old self).game() is some(before)
      and @game() is some(after) {
    @pauses_from(now) and any action: Action {
      action is not :undo
        and is_play(before, before.current().name, action)
        and is_after_play(after, before, action)
    }
  }

  // Its plan tells of its cards, so it's never handed to another player.
  claim every other: Text {
    if (old self).game() is some(before) and before.current().name != other {
      @seats.plan_of(other) == (old @seats).plan_of(other)
    }
  }

  choice = @bot_choice(now, rng.below(Int.max_value())) else return
  @seats.replace_bot(choice.name, choice.player)
  @act(choice.name, choice.action, now, edit rng)
}

// What a computer player does, and that player with the plan that it has after choosing.
data Choice { name: Text, action: Action, player: Bot }

fn Room.bot_choice(self, now: MonotonicTime, seed: Int) -> Choice? {
  claim (result is not none) == @is_bot_due(now)
  claim if result is some(Choice { name, action, .. }) and @game() is some(playing) {
    is_play(playing, name, action)
      and action is not :undo
      // It claims whenever it can.
      and every card in playing.current().hand {
        if game.can_be_laid_close(playing.clay, card, playing.allowance) {
          action is :claim_card(_)
        }
      }
  }

  playing = try @game()
  var player = copy (try @bot_to_play())
  if now < player.due_at() { return none }
  action = player.choose(bot.view_of(playing), seed)
  Choice { name: playing.current().name, action, player }
}
