// The game that's on the page, and the turn that's being put together.
import ./current
import ./logbook
import ./look_back
import ./rules/attempt { Attempt }
import ./rules/cargo { Climber, Thing }
import ./rules/deal { Pace }
import ./rules/game { Game }
import ./rules/rivals { Hint, Plan }
import ./rules/sitting { HalfTurn, Mode, Sitting }
import ./rules/turn { Turn, things_in_reach }
import ./seeds
import ./sounds { Sound }
import ./thinking

// A shuffle can be taken back until its action is chosen.
var half_turn: HalfTurn? = none
pub live shuffled = @half_turn?.tried
pub var held: Thing? = none

// An unsafe attempt is explained until the next choice, and acted out while `lurch` runs.
pub var refused: Attempt? = none

// The attempt that the pointer or the focus is on.
pub var previewed: Attempt? = none

pub var hint: Hint? = none

pub live can_undo =
  current.sitting.undone() is not none or (current.can_choose and @shuffled is not none)

pub live resumable = look_back.reviewed?.resumed(look_back.at)

// The layout that the next choice starts from.
pub live settled = @shuffled?.layout else current.game.layout
pub live lurching = if lurch.running { @refused } else { none }

pub live reachable = if @shuffled is none {
  List<Thing>()
} else {
  things_in_reach(@settled, current.game.mover)
}

pub live actions = if @shuffled is some(shuffled) {
  attempt.actions_after(current.game, shuffled)
} else {
  List<Attempt>()
}

// The shuffles at first, and later what could be done with the thing that's held.
pub live choices = if @shuffled is none {
  attempt.shuffles(current.game)
} else {
  @actions.filter(tried => tried.action?.thing() == @held)
}

pub fn choose(tried: Attempt) {
  if not tried.is_safe() { return lurch(tried) }

  if tried.action is some(action) {
    taken = Turn { shuffle: tried.shuffle, action }
    if current.sitting.after_persons_turn(taken) is some(next) { finish_turn(taken, next) }
    return
  }

  begun = current.sitting.persons_shuffle(tried.shuffle) else return
  clear_turn()
  @half_turn = begun
  sounds.make(:shuffle)
}

// Picks a thing up, or puts it down if it's the one that's held.
pub fn hold(thing: Thing) {
  @held = if @held == thing { none } else { thing }
  (@refused, @previewed) = (none, none)
}

pub fn preview(take tried: Attempt?) { @previewed = tried }

pub fn clear_turn() {
  (@half_turn, @held, @refused, @previewed) = (none, none, none, none)
}

// Takes back a shuffle that's waiting for its action, or else a whole turn and any reply to it.
pub fn undo() {
  if current.can_choose and @shuffled is not none { return clear_turn() }
  if current.sitting.undone() is some(earlier) { current.replace_with(earlier) }
}

pub fn start(mode: Mode, first: Climber = :red, pace: Pace = :full) {
  current.replace_with(Sitting(mode, first, pace, seeds.fresh()))
}

pub fn play_again() { current.replace_with(current.sitting.again(seeds.fresh())) }

pub fn start_looking_back() {
  clear_turn()
  look_back.open(current.sitting)
}

pub fn play_on() {
  if @resumable is some(earlier) { current.replace_with(earlier) }
}

// The page takes its turn a part at a time, so that it can be followed.
task take_rivals_turn {
  run while not current.sitting.is_person(current.game.mover)
  restart on current.sitting

  await sleep(800ms)
  plan = await think_of_reply(current.sitting) else return
  @half_turn = current.sitting.rivals_shuffle(plan.turn.shuffle)
  sounds.make(:shuffle)
  await sleep(600ms)
  @held = plan.turn.action.thing()
  await sleep(500ms)
  if current.sitting.after_rivals_turn(plan) is some(next) { finish_turn(plan.turn, next) }
}

pub action ask_for_hint() {
  skip if running

  clear_turn()
  @hint = await think_of_hint(current.game)
}

fn think_of_reply(about: Sitting) -> Plan? {
  seed = seeds.fresh()
  await thinking.run(() => about.rivals_plan(seed))
}

fn think_of_hint(position: Game) -> Hint? {
  seed = seeds.fresh()
  await thinking.run(() => rivals.hint(position, seed))
}

action lurch(tried: Attempt) {
  restart if running

  @refused = tried
  sounds.make(:creak)
  await sleep(1200ms)
}

fn finish_turn(taken: Turn, next: Sitting) {
  current.replace_with(next)
  if next.is_conquered() { logbook.record(next) }
  sounds.make(sound_of(taken, next))
}

fn sound_of(taken: Turn, next: Sitting) -> Sound {
  if next.game.loser() is some(loser) {
    return if next.is_person(loser.other()) { :victory } else { :defeat }
  }

  if taken.action is :eat(_) { :munch } else { :slide }
}

pub fn forget_hint() {
  ask_for_hint.stop()
  @hint = none
}
