// How a game or a puzzle stands.
import ./cargo { Climber }
import ./puzzles { Puzzle }
import ./sitting { Sitting, is_real_win }

// The first two cases are a dealt game's, and the rest a puzzle's. A puzzle that's out of turns
// goes on, until it's won late or lost.
pub type Standing =
  | game_on
  | game_over(winner: Climber)
  | puzzle_on(puzzle: Puzzle, turns_left: Int)
  | out_of_turns
  | solved(Puzzle)
  | won_late
  | puzzle_lost

pub fn of(played: Sitting) -> Standing {
  // A puzzle is called solved just when it earns its tick.
  claim (result is :solved(_)) == (played.mode is :puzzle(_) and is_real_win(played))

  loser = played.game.loser()
  :puzzle(puzzle) = played.mode else {
    return if loser is some(stranded) { :game_over(stranded.other()) } else { :game_on }
  }

  left = played.turns_left(puzzle)
  match loser {
    none => if left > 0 { :puzzle_on(puzzle, left) } else { :out_of_turns }
    some(:blue) => if left >= 0 { :solved(puzzle) } else { :won_late }
    some(:red) => :puzzle_lost
  }
}
