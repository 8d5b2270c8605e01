// The climbers that the page can play as. `depth` and `appetite` are as in `search.choose`.
import json { Json }
import ./game { Game }
import ./rulebook { begins_win_in, has_win_in, sees_ahead }
import ./search { Depth }
import ./turn { Turn }
import ./verdict { WinLength, win_begun }

pub table Rival | title: Str     | depth: Depth | appetite: u8 | about: Str {
  doug          | "Dozy Doug"    | 1            | 8            | "Easy. Barely awake, and can't resist a snack."
  mabel         | "Steady Mabel" | 3            | 4            | "Tricky. Always has an answer ready."
  ingrid        | "Iron Ingrid"  | 5            | 1            | "Hard. Sees five turns ahead, even before coffee."
}

Rival is Json

// A turn that the search has chosen. Only this file can make one.
pub type Plan { pub readonly from: Game, pub readonly depth: Depth, pub readonly turn: Turn }
  claim sees_ahead(@from, @turn, @depth)

// Returns none if the mover is stranded.
pub fn Rival.plan(self, game: Game, seed: u32) -> Plan? {
  plan_ahead(game, @depth, @appetite, seed)
}

// `win` is the win that the turn begins, if it begins one.
pub data Hint { turn: Turn, win: WinLength? }

// The turn that the strongest rival would take, if she weren't hungry.
pub fn hint(game: Game, seed: u32) -> Hint? {
  claim (result is none) == (game.loser() is not none)
  claim if result is some(advice) { sees_ahead(game, advice.turn, 5) }
  claim if result is some(advice) {
    every length in 1..=3 { (advice.win == length) == has_win_in(game, length) }
  }

  claim if result is some(advice) and advice.win is some(length) {
    begins_win_in(game, advice.turn, length)
  }

  plan = try plan_ahead(game, Rival.ingrid.depth, 0, seed)
  Hint { turn: plan.turn, win: win_begun(game, plan.turn) }
}

fn plan_ahead(game: Game, depth: Depth, appetite: u8, seed: u32) -> Plan? {
  Plan { from: game, depth, turn: try search.choose(game, depth, appetite: appetite, seed: seed) }
}
