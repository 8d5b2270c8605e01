// The game that's on the page, and the turn that's being put together.
import storage
import ./logbook
import ./look_back
import ./rules/attempt { Attempt }
import ./rules/cargo { Climber, Thing }
import ./rules/deal { Pace }
import ./rules/game { Game }
import ./rules/rivals { Hint, Plan }
import ./rules/sitting { HalfTurn, Mode, Sitting }
import ./rules/turn { Turn, things_in_reach }
import ./sounds { Sound }
import ./thinking

// Each tab has a game of its own, which outlasts a reload. A later visit in the tab may change it,
// and the browser's Back then returns to this one with all its vars.
var first_sitting = Sitting(:versus(:doug), :red, :full, random_seed())

live saved =
  storage.slot("breakfast", @first_sitting, area: :session, on.outside_change: leave_position())

// A slot doesn't save its default, so a reload would deal another. Only a value that differs from
// the default can replace text that's unreadable.
task save_first_sitting {
  if @saved.is_unreadable { return play_again() }
  if @saved.found is none { @saved.set(@first_sitting) }
}

// A shuffle can be taken back until its action is chosen.
var half_turn: HalfTurn? = none
pub live shuffled = @half_turn?.tried
pub var held: Thing? = none

// An unsafe attempt is explained until the next choice, and acted out while `lurch` runs.
pub var refused: Attempt? = none

// The attempt that the pointer or the focus is on.
pub var previewed: Attempt? = none

pub var hint: Hint? = none

pub live current = @saved.value
pub live is_over = @current.game.loser() is not none

// What's drawn is the game as it stands, or an earlier moment of it while looking back.
pub live shown = look_back.shown else @current
pub live game = @shown.game
pub live loser = @game.loser()

pub live can_choose = not @is_over and @current.is_person(@current.game.mover)
pub live can_undo = @current.undone() is not none or (@can_choose and @shuffled is not none)
pub live resumable = look_back.reviewed?.resumed(look_back.at)

// The layout that the next choice starts from, and the one that's drawn.
pub live settled = @shuffled?.layout else @game.layout
pub live lurching = if lurch.running { @refused } else { none }
pub live layout = @lurching?.layout else @settled
pub live balance = @layout.balance()

pub live reachable = if @shuffled is none {
  List<Thing>()
} else {
  things_in_reach(@settled, @game.mover)
}

pub live actions = if @shuffled is some(shuffled) {
  attempt.actions_after(@game, shuffled)
} else {
  List<Attempt>()
}

// The shuffles at first, and later what could be done with the thing that's held.
pub live choices = if @shuffled is none {
  attempt.shuffles(@game)
} else {
  @actions.filter(tried => tried.action?.thing() == @held)
}

// Unless the browser refuses to save, the game on the page is the one that a reload would bring
// back.
tested claim @saved.has_failed or (@saved.found == @current and not @saved.is_unreadable)

// Looking back leaves the game just as it found it, and nobody moves meanwhile.
tested claim if look_back.reviewed is some(played) {
  played == @current and @layout == @game.layout
}

// Nothing is left over from an earlier position.
tested claim if @shuffled is some(tried) { attempt.of_shuffle(@game, tried.shuffle) == tried }
tested claim if @held is some(thing) { @reachable.has(thing) }
tested claim if @hint is some(advised) { @can_choose and @game.after(advised.turn) is not none }
tested claim if @refused is some(tried) { could_try(@game, tried) }
tested claim if @previewed is some(tried) { could_try(@game, tried) }

fn could_try(position: Game, tried: Attempt) -> Bool {
  action = tried.action else return attempt.of_shuffle(position, tried.shuffle) == tried
  attempt.of_turn(position, Turn { shuffle: tried.shuffle, action }) == tried
}

pub fn choose(tried: Attempt) {
  if not tried.is_safe() { return lurch(tried) }

  if tried.action is some(action) {
    taken = Turn { shuffle: tried.shuffle, action }
    if @current.after_persons_turn(taken) is some(next) { finish_turn(taken, next) }
    return
  }

  begun = @current.persons_shuffle(tried.shuffle) else return
  clear_turn()
  @half_turn = begun
  sounds.make(:shuffle)
}

// Picks a thing up, or puts it down if it's the one that's held.
pub fn hold(thing: Thing) {
  @held = if @held == thing { none } else { thing }
  (@refused, @previewed) = (none, none)
}

pub fn preview(take tried: Attempt?) { @previewed = tried }

pub fn clear_turn() {
  (@half_turn, @held, @refused, @previewed) = (none, none, none, none)
}

// Takes back a shuffle that's waiting for its action, or else a whole turn and any reply to it.
pub fn undo() {
  if @can_choose and @shuffled is not none { return clear_turn() }
  if @current.undone() is some(earlier) { show(earlier) }
}

pub fn start(mode: Mode, first: Climber = :red, pace: Pace = :full) {
  show(Sitting(mode, first, pace, random_seed()))
}

pub fn play_again() { show(@current.again(random_seed())) }

pub fn start_looking_back() {
  clear_turn()
  look_back.open(@current)
}

pub fn play_on() {
  if @resumable is some(earlier) { show(earlier) }
}

// The page takes its turn a part at a time, so that it can be followed.
task take_rivals_turn {
  run while not @current.is_person(@current.game.mover)
  restart on @current

  await sleep(800ms)
  plan = await think_of_reply(@current) else return
  @half_turn = @current.rivals_shuffle(plan.turn.shuffle)
  sounds.make(:shuffle)
  await sleep(600ms)
  @held = plan.turn.action.thing()
  await sleep(500ms)
  if @current.after_rivals_turn(plan) is some(next) { finish_turn(plan.turn, next) }
}

pub action ask_for_hint() {
  skip if running

  clear_turn()
  @hint = await think_of_hint(@game)
}

fn think_of_reply(about: Sitting) -> Plan? {
  seed = random_seed()
  await thinking.run(() => about.rivals_plan(seed))
}

fn think_of_hint(position: Game) -> Hint? {
  seed = random_seed()
  await thinking.run(() => rivals.hint(position, seed))
}

action lurch(tried: Attempt) {
  restart if running

  @refused = tried
  sounds.make(:creak)
  await sleep(1200ms)
}

fn finish_turn(taken: Turn, next: Sitting) {
  show(next)
  if next.is_conquered() { logbook.record(next) }
  sounds.make(sound_of(taken, next))
}

fn sound_of(taken: Turn, next: Sitting) -> Sound {
  if next.game.loser() is some(loser) {
    return if next.is_person(loser.other()) { :victory } else { :defeat }
  }

  if taken.action is :eat(_) { :munch } else { :slide }
}

fn show(next: Sitting) {
  leave_position()
  @saved.set(next)
}

fn leave_position() {
  clear_turn()
  look_back.close()
  ask_for_hint.stop()
  @hint = none
}

fn random_seed() -> u32 { u32(Random.below(1_000_000_000)) }
