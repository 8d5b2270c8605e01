// The turn that's being put together in the current game, by a person or by the rival.
import ./current
import ./rules/attempt { Attempt }
import ./rules/cargo { Thing }
import ./rules/sitting { HalfTurn }
import ./rules/turn { things_in_reach }
import ./sounds

// A shuffle can be taken back until its action is chosen.
var half_turn: HalfTurn? = none
pub live shuffled = @half_turn?.tried
pub var held: Thing? = none

// An unsafe attempt is explained until the next choice, and acted out while `lurch` runs.
pub var refused: Attempt? = none
pub live lurching = if lurch.running { @refused } else { none }

// The attempt that the pointer or the focus is on.
pub var previewed: Attempt? = none

// The layout that the next choice starts from.
pub live settled = @shuffled?.layout else current.game.layout

pub live reachable = if @shuffled is none {
  List<Thing>()
} else {
  things_in_reach(@settled, current.game.mover)
}

pub live actions = if @shuffled is some(shuffled) {
  attempt.actions_after(current.game, shuffled)
} else {
  List<Attempt>()
}

// The shuffles at first, and later what could be done with the thing that's held.
pub live choices = if @shuffled is none {
  attempt.shuffles(current.game)
} else {
  @actions.filter(tried => tried.action?.thing() == @held)
}

pub fn begin(take begun: HalfTurn) {
  clear()
  @half_turn = begun
  sounds.make(:shuffle)
}

// Picks a thing up, or puts it down if it's the one that's held.
pub fn hold(thing: Thing) {
  @held = if @held == thing { none } else { thing }
  (@refused, @previewed) = (none, none)
}

pub fn preview(take tried: Attempt?) { @previewed = tried }

pub action lurch(tried: Attempt) {
  restart if running

  @refused = tried
  sounds.make(:creak)
  await sleep(1200ms)
}

pub fn clear() {
  (@half_turn, @held, @refused, @previewed) = (none, none, none, none)
}
