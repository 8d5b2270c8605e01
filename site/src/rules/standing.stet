// How a game or a puzzle stands, and what counts as a win.
import ./cargo { Climber }
import ./puzzles { Puzzle }
import ./rulebook
import ./sitting { Sitting, is_rivals_turn }
import ./turn { Turn }

// The first two cases are a dealt game's, and the rest a puzzle's. A puzzle that's out of turns
// goes on, until it's won late or lost.
pub type Standing =
  | game_on
  | game_over(winner: Climber)
  | puzzle_on(puzzle: Puzzle, turns_left: Int)
  | out_of_turns
  | solved(Puzzle)
  | won_late
  | puzzle_lost

pub fn of(played: Sitting) -> Standing {
  // A puzzle is called solved just when it earns its tick.
  claim (result is :solved(_)) == (played.mode is :puzzle(_) and is_real_win(played))

  loser = played.game.loser()
  :puzzle(puzzle) = played.mode else {
    return if loser is some(stranded) { :game_over(stranded.other()) } else { :game_on }
  }

  left = turns_left(played, puzzle)
  match loser {
    none => if left > 0 { :puzzle_on(puzzle, left) } else { :out_of_turns }
    some(:blue) => if left >= 0 { :solved(puzzle) } else { :won_late }
    some(:red) => :puzzle_lost
  }
}

// Whether the rival has been beaten, or the puzzle solved.
pub fn is_conquered(played: Sitting) -> Bool {
  claim result == is_real_win(played)

  if played.game.loser() != :blue { return false }

  match played.mode {
    :versus(_) => true
    :friends => false
    :puzzle(puzzle) => turns_left(played, puzzle) >= 0
  }
}

// How many of a puzzle's turns Red has yet to take. The game goes on when they've run out.
fn turns_left(played: Sitting, puzzle: Puzzle) -> Int {
  puzzle.turns - played.steps.count(step => step.from.mover == :red)
}

// The page's climber has no legal turn, and in a puzzle Red took no more turns than it allows.
pub spec fn is_real_win(played: Sitting) -> Bool {
  is_rivals_turn(played.mode, played.game)
    and every turn: Turn { not rulebook.is_legal(played.game, turn) }
    and if played.mode is :puzzle(puzzle) {
      played.steps.count(step => step.from.mover == :red) <= puzzle.turns
    }
}
