// The game that's on the page, and the turn that's being put together.
import storage
import ./rules/attempt { Attempt }
import ./rules/cargo { Thing }
import ./rules/deal { deal }
import ./rules/sitting { Sitting }
import ./rules/turn { Turn, things_in_reach }

// Each tab has a game of its own, which outlasts a reload.
var first_sitting = Sitting { game: deal(random_seed(), :red) }
live saved = storage.slot("breakfast", @first_sitting, area: :session)

// A shuffle can be taken back until its action is chosen.
pub var shuffled: Attempt? = none
pub var held: Thing? = none

// An unsafe attempt is explained until the next choice, and acted out while `lurch` runs.
pub var refused: Attempt? = none

// The attempt that the pointer or the focus is on.
pub var previewed: Attempt? = none

pub live current = @saved.value
pub live game = @current.game
pub live loser = @game.loser()
pub live can_choose = @loser is none

// The layout that the next choice starts from, and the one that's drawn.
pub live settled = @shuffled?.layout else @game.layout
pub live lurching = if lurch.running { @refused } else { none }
pub live layout = @lurching?.layout else @settled
pub live balance = @layout.balance()

pub live reachable = if @shuffled is none {
  List<Thing>()
} else {
  things_in_reach(@settled, @game.mover)
}

pub live actions = if @shuffled is some(shuffled) {
  attempt.actions_after(@game, shuffled)
} else {
  List<Attempt>()
}

// The shuffles at first, and later what could be done with the thing that's held.
pub live choices = if @shuffled is none {
  attempt.shuffles(@game)
} else {
  @actions.filter(tried => tried.action?.thing() == @held)
}

pub fn choose(take tried: Attempt) {
  if not tried.is_safe() { return lurch(tried) }
  if tried.action is some(action) { return finish_turn(Turn { shuffle: tried.shuffle, action }) }
  clear_turn()
  @shuffled = tried
}

// Picks a thing up, or puts it down if it's the one that's held.
pub fn hold(thing: Thing) {
  @held = if @held == thing { none } else { thing }
  (@refused, @previewed) = (none, none)
}

pub fn preview(take tried: Attempt?) { @previewed = tried }

pub fn clear_turn() {
  (@shuffled, @held, @refused, @previewed) = (none, none, none, none)
}

action lurch(tried: Attempt) {
  restart if running

  @refused = tried
  await sleep(1200ms)
}

fn finish_turn(taken: Turn) {
  if @current.after(taken) is some(next) { show(next) }
}

fn show(next: Sitting) {
  clear_turn()
  @saved.set(next)
}

fn random_seed() -> u32 { u32(Random.below(1_000_000_000)) }
