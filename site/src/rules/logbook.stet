// A list of wins.
import json { Json }
import ./sitting { Mode, Sitting }
import ./standing { is_conquered, is_real_win }

// Other files can't write this field, so nothing gets in but by `record`.
pub type Logbook { pub readonly conquered: List<Mode> = [] }
pub Logbook is Json

pub fn Logbook.new() -> Logbook {
  claim result.conquered.is_empty()

  Logbook {}
}

// Does nothing unless this sitting has been won.
pub fn Logbook.record(edit self, played: Sitting) {
  claim every mode: Mode {
    @conquered.has(mode)
      == ((old @conquered).has(mode) or (mode == played.mode and is_real_win(played)))
  }

  if is_conquered(played) and not @conquered.has(played.mode) { @conquered.push(played.mode) }
}
