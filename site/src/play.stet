// The ways to change the game: taking a turn, going back and starting another.
import ./choosing
import ./current
import ./logbook
import ./look_back
import ./rules/attempt { Attempt }
import ./rules/cargo { Climber }
import ./rules/deal { Pace }
import ./rules/puzzles { Puzzle }
import ./rules/sitting { DealtMode, Sitting }
import ./rules/standing { is_conquered }
import ./rules/turn { Turn }
import ./seeds
import ./sounds

live can_shuffle_back = current.can_choose and choosing.shuffled is not none
pub live can_undo = @can_shuffle_back or current.sitting.undone() is not none

// The game that Play on from here would bring back, if it's on offer.
pub live resumable = look_back.reviewed?.resumed(look_back.at)

// A person tries a shuffle, or an action after one.
pub fn choose(tried: Attempt) {
  if not tried.is_safe() { return choosing.lurch(tried) }

  if tried.action is some(action) {
    taken = Turn { shuffle: tried.shuffle, action }
    if current.sitting.after_persons_turn(taken) is some(next) { finish_turn(taken, next) }
  } else if current.sitting.persons_shuffle(tried.shuffle) is some(begun) {
    choosing.begin(begun)
  }
}

pub fn finish_turn(taken: Turn, next: Sitting) {
  current.replace_with(next)
  if is_conquered(next) { logbook.record(next) }
  sounds.make(sounds.of_turn(taken, next))
}

// Takes back a shuffle that's waiting for its action, or else a whole turn and any reply to it.
pub fn undo() {
  if @can_shuffle_back { return choosing.clear() }
  if current.sitting.undone() is some(earlier) { current.replace_with(earlier) }
}

pub fn start_looking_back() {
  choosing.clear()
  look_back.open(current.sitting)
}

pub fn play_on() {
  if @resumable is some(earlier) { current.replace_with(earlier) }
}

pub fn start_game(mode: DealtMode, first: Climber, pace: Pace) {
  current.replace_with(Sitting.dealt(mode, first, pace, seeds.fresh()))
}

pub fn start_puzzle(puzzle: Puzzle) { current.replace_with(Sitting.of_puzzle(puzzle)) }

pub fn play_again() { current.replace_with(current.sitting.again(seeds.fresh())) }
