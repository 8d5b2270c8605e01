// Lays out breakfast for a new game.
import random
import ./cargo { Climber, Thing }
import ./game { Game }
import ./grid { Square, all_squares }
import ./layout { Layout, Place, Point }

const red_seat = Square { x: -2, y: 0 }
const blue_seat = Square { x: 2, y: 0 }

// The middle square is left bare, so that the patch is in plain sight at the start.
const spare_squares =
  all_squares.filter(square => not [red_seat, blue_seat, Square { x: 0, y: 0 }].has(square))

const fewest_opening_turns = 12

// The platform starts dead level, and both climbers have plenty to choose from. About one layout in
// a few thousand is like that, so this takes a few milliseconds.
pub fn deal(seed: u32, first: Climber) -> Game {
  claim result.layout.balance() == Point { x: 0, y: 0 }
  claim result.mover == first and result.straps_out == 0
  claim every thing: Thing { result.layout.place(thing) is :lying(_) }

  // Either climber would have a dozen ways to begin, so nobody has lost before they've moved.
  claim every climber: Climber {
    Game.from(result.layout, climber) is some(opening) and opening.safe_turns().size >= 12
  }

  claim result.loser() is none

  var rng = random.new(seed)
  loop {
    layout = scatter(edit rng)
    if layout.balance() != Point { x: 0, y: 0 } { continue }
    game = Game.from(layout, first) else continue
    swapped = Game.from(layout, first.other()) else continue
    if min(game.safe_turns().size, swapped.safe_turns().size) >= fewest_opening_turns {
      return game
    }
  }
}

fn scatter(edit rng: random.Rng) -> Layout {
  var places = [Place.inside(:red); 10]
  for i, square in rng.sample(spare_squares, places.size) { places[i] = :lying(square) }
  Layout { red: red_seat, blue: blue_seat, places }
}
