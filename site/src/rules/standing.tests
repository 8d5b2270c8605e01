import ./fixtures { blameless_loss, late_win, losing_turn, played_out, winning_bite }
import ./search
import ./sitting { Mode }

// The sitting after these turns from the position of "One more bite".
fn after(mode: Mode, turns: [Turn]) -> Sitting {
  played_out(mode, Puzzle.one_more_bite.game(), turns)
}

test "a puzzle is solved in time, or runs out of turns and can still be won late" {
  mode = Mode.puzzle(:one_more_bite)
  expect of(after(mode, [])) == :puzzle_on(:one_more_bite, 1)
  expect of(after(mode, [winning_bite])) == :solved(:one_more_bite)
  expect of(after(mode, late_win[..each(1, 2)])) == :out_of_turns
  expect of(after(mode, late_win)) == :won_late
}

test "a puzzle can be lost with turns to spare" {
  begun = played_out(:puzzle(:daily_bread), Puzzle.daily_bread.game(), [losing_turn])
  turns = [losing_turn, search.choose(begun.game, 1) else panic("Blue has a turn")]
  expect of(played_out(begun.mode, begun.opening(), turns)) == :puzzle_lost
}

test "a dealt game has no limit on its turns" {
  expect of(after(each(Mode.friends, :versus(:doug)), late_win[..2])) == :game_on
  expect of(after(each(Mode.friends, :versus(:doug)), late_win)) == :game_over(:red)
  expect of(blameless_loss()) == :game_over(:blue)
}

test "a puzzle is solved only by winning in time" {
  expect is_conquered(after(:puzzle(:one_more_bite), [winning_bite]))
  expect not is_conquered(after(:puzzle(:one_more_bite), []))
  expect not is_conquered(after(:puzzle(:one_more_bite), late_win))
  expect is_conquered(after(:versus(:doug), late_win))
  expect not is_conquered(after(:friends, late_win))
}
