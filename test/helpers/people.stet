// What the people in tests and scripts share. They're a check on the computer players, so they
// mustn't use src/bot.stet's code, however alike it looks.
import /src/command { Action }
import /src/grid { Cell }
import /src/lump { Lump, Move }

// Makes the first of these moves that the clay allows, or passes if it allows none.
pub fn first_move_or_pass(clay: Lump, moves: [Move]) -> Action {
  var trial = copy clay, stuck = Set<Cell>()
  for move in moves {
    if stuck.has(move.from) { continue }
    trial.move(move) catch why {
      if why is :lifting(_) { stuck.add(move.from) }
      continue
    }

    return :move(move)
  }

  :done
}
