import ./fixtures { blameless_loss, late_win, losing_turn, played_out, winning_bite }
import ./search
import ./sitting { Mode }
import ./turn { Turn }

// How things stand after these turns from the position of "One more bite".
fn after(mode: Mode, turns: [Turn]) -> Standing {
  of(played_out(mode, Puzzle.one_more_bite.game(), turns))
}

test "a puzzle is solved in time, or runs out of turns and can still be won late" {
  mode = Mode.puzzle(:one_more_bite)
  expect after(mode, []) == :puzzle_on(:one_more_bite, 1)
  expect after(mode, [winning_bite]) == :solved(:one_more_bite)
  expect after(mode, late_win[..each(1, 2)]) == :out_of_turns
  expect after(mode, late_win) == :won_late
}

test "a puzzle can be lost with turns to spare" {
  begun = played_out(:puzzle(:daily_bread), Puzzle.daily_bread.game(), [losing_turn])
  turns = [losing_turn, search.choose(begun.game, 1) else panic("Blue has a turn")]
  expect of(played_out(begun.mode, begun.opening(), turns)) == :puzzle_lost
}

test "a dealt game has no limit on its turns" {
  expect after(each(Mode.friends, :versus(:doug)), late_win[..2]) == :game_on
  expect after(each(Mode.friends, :versus(:doug)), late_win) == :game_over(:red)
  expect of(blameless_loss()) == :game_over(:blue)
}
