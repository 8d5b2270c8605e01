// The climbers that the page can play as. `depth` and `appetite` are as in `search.choose`.
import json { Json }
import ./search { Depth }

pub table Rival | title: Str     | depth: Depth | appetite: u8 | about: Str {
  doug          | "Dozy Doug"    | 1            | 8            | "Easy. Barely awake, and can't resist a snack."
  mabel         | "Steady Mabel" | 3            | 4            | "Tricky. Always has an answer ready."
  ingrid        | "Iron Ingrid"  | 5            | 1            | "Hard. Sees five turns ahead, even before coffee."
}

Rival is Json
