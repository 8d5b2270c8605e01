// The turn that's suggested to a person who asks.
import ./game { Game }
import ./rivals { Rival }
import ./rulebook { begins_win_in, has_win_in, sees_ahead }
import ./search
import ./turn { Turn }
import ./verdict { WinLength, win_begun }

// `win` is the win that the turn begins, if it begins one.
pub data Hint { turn: Turn, win: WinLength? }

// The turn that the strongest rival would take, if she weren't hungry.
pub fn find(game: Game, seed: u32) -> Hint? {
  claim (result is none) == (game.loser() is not none)
  claim if result is some(advice) { sees_ahead(game, advice.turn, 5) }
  claim if result is some(advice) {
    every length in 1..=3 { (advice.win == length) == has_win_in(game, length) }
  }

  claim if result is some(advice) and advice.win is some(length) {
    begins_win_in(game, advice.turn, length)
  }

  turn = try search.choose(game, Rival.ingrid.depth, appetite: 0, seed: seed)
  Hint { turn, win: win_begun(game, turn) }
}
