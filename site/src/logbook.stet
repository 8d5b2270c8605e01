// The rivals that have been beaten in this browser, and the puzzles that have been solved.
import json { Json }
import storage
import ./rules/sitting { Mode }

data Logbook is Json { conquered: List<Mode> = [] }

live logbook = storage.slot("logbook", Logbook {})

pub fn has(mode: Mode) -> Bool { @logbook.value.conquered.has(mode) }

pub fn record(mode: Mode) {
  @logbook.change(it => {
    if not it.conquered.has(mode) { it.conquered.push(mode) }
  })
}
