// What the list after a loss says about each shuffle.
import ./attempt { Attempt, is_action_try, is_shuffle_try }
import ./cargo { Thing }
import ./game { Game }
import ./grid { Direction }
import ./rulebook
import ./turn { Turn, after_shuffle, things_in_reach }

pub type Finding =
  | off_the_platform
  | square_taken
  | unsafe_shuffle(Attempt)
  | nothing_in_reach
  | no_room_to_slide
  | actions(List<Attempt>)

spec fn Finding.lists(self, tried: Attempt) -> Bool {
  self == :unsafe_shuffle(tried) or (self is :actions(tries) and tries.has(tried))
}

pub fn examine(game: Game, shuffle: Direction) -> Finding {
  spec seat = game.layout.seat(game.mover)

  // An unsafe shuffle is listed by itself, and a safe one with every action that can follow it.
  claim every tried: Attempt {
    result.lists(tried)
      == if game.shuffled(shuffle) is none {
        is_shuffle_try(game, shuffle, tried)
      } else {
        is_action_try(game, shuffle, tried)
      }
  }

  // Where there's nothing to list, it gives the true reason.
  claim (result is :off_the_platform) == (seat.step(shuffle) is none)
  claim (result is :off_the_platform | :square_taken)
    == not rulebook.has_room(game.layout, seat, shuffle)
  claim (result is :nothing_in_reach)
    == (game.shuffled(shuffle) is some(midway) and every thing: Thing {
      not (midway.place(thing) is :lying(square) and midway.seat(game.mover).reaches(square))
    })

  claim result != :actions([])

  shuffled = attempt.of_shuffle(game, shuffle) else {
    is_at_the_end = game.layout.seat(game.mover).step(shuffle) is none
    return if is_at_the_end { :off_the_platform } else { :square_taken }
  }

  if not shuffled.is_safe() { return :unsafe_shuffle(shuffled) }
  if things_in_reach(shuffled.layout, game.mover).is_empty() { return :nothing_in_reach }
  tries = attempt.actions_after(game, shuffled)
  if tries.is_empty() { :no_room_to_slide } else { :actions(tries) }
}

// Each of a loser's tries is given the edge that it's furthest past, and the exact notches.
pub proof fn a_losers_tries_are_measured_exactly(game: Game, shuffle: Direction, tried: Attempt) {
  require game.loser() is not none and examine(game, shuffle).lists(tried)

  spec straps_out = if tried.action is none { game.straps_out } else { game.straps_out + 1 }
  spec notches = tried.overshoot().1
  claim notches > 0
  claim notches == rulebook.notches_past(tried.overshoot().0, tried.layout, straps_out)
  claim every edge: Direction {
    rulebook.notches_past(edge, tried.layout, straps_out) <= notches
  }

  if tried.action is some(action) { prove not rulebook.is_legal(game, Turn { shuffle, action }) }
}
