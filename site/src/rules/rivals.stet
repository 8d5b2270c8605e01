// The climbers that the page can play as. `depth` and `appetite` are as in `search.choose`.
import json { Json }
import ./game { Game }
import ./rulebook { sees_ahead }
import ./search { Depth }
import ./turn { Turn }

pub table Rival | title: Str     | depth: Depth | appetite: u8 | about: Str {
  doug          | "Dozy Doug"    | 1            | 8            | "Easy. Barely awake, and can't resist a snack."
  mabel         | "Steady Mabel" | 3            | 4            | "Tricky. Always has an answer ready."
  ingrid        | "Iron Ingrid"  | 5            | 1            | "Hard. Sees five turns ahead, even before coffee."
}

Rival is Json

// A turn that the search has chosen. Only this file can make one.
pub type Plan { pub readonly from: Game, pub readonly depth: Depth, pub readonly turn: Turn }
  claim sees_ahead(@from, @turn, @depth)

// Returns none if the mover is stranded.
pub fn Rival.plan(self, game: Game, seed: u32) -> Plan? {
  turn = try search.choose(game, @depth, appetite: @appetite, seed: seed)
  Plan { from: game, depth: @depth, turn }
}
