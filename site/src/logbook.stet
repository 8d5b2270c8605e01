// The rivals that have been beaten in this browser, and the puzzles that have been solved.
import storage
import ./rules/logbook { Logbook }
import ./rules/sitting { Mode, Sitting }

live saved = storage.slot("logbook", Logbook())

pub fn has(mode: Mode) -> Bool { @saved.value.conquered.has(mode) }

pub fn record(played: Sitting) { @saved.change(it => it.record(played)) }
