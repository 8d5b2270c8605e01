import ./fixtures { played }
import ./hints
import ./turn { Turn }

// Whether this turn strands the other climber within `turns`, counting itself, whatever they do.
fn is_winning(game: Game, turn: Turn, turns: Int) -> Bool {
  next = played(game, turn)
  next.safe_turns().all(reply => turns > 1 and can_win(played(next, reply), turns - 1))
}

fn can_win(game: Game, turns: Int) -> Bool {
  turns > 0 and game.safe_turns().any(turn => is_winning(game, turn, turns))
}

test "each puzzle takes just the turns that it says, and has one way to begin" {
  puzzle = Puzzle.all[each(0..Puzzle.all.size)]
  game = puzzle.game()
  expect game.safe_turns().count(turn => is_winning(game, turn, puzzle.turns)) == 1
  expect not can_win(game, puzzle.turns - 1)
}

fn do_hints_win(game: Game, turns: Int, seed: u32) -> Bool {
  hint = hints.find(game, seed) else return false
  next = played(game, hint.turn)
  next.safe_turns().all(reply => turns > 1 and do_hints_win(played(next, reply), turns - 1, seed))
}

test "the hints solve each puzzle in time, whatever the replies" {
  puzzle = Puzzle.all[each(0..Puzzle.all.size)]
  expect do_hints_win(puzzle.game(), puzzle.turns, u32(each(0..3)))
}
