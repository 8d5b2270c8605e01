// One breakfast from its start: the position now, and the turns that led to it.
import json { Json }
import ./game { Game }
import ./turn { Turn }

pub data Step is Json { from: Game, turn: Turn }
pub data Sitting is Json { game: Game, steps: List<Step> = [] }

// Returns none if the turn isn't safe.
pub fn Sitting.after(self, turn: Turn) -> Sitting? {
  Sitting { game: try @game.after(turn), steps: @steps + [Step { from: @game, turn }] }
}
