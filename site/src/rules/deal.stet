// Lays out breakfast for a new game.
import random
import ./cargo { Climber, Thing }
import ./game { Game }
import ./grid { Square, all_squares }
import ./layout { Layout, Place, Point }
import ./search { can_strand }
import ./turn { Turn }

const red_seat = Square { x: -2, y: 0 }
const blue_seat = Square { x: 2, y: 0 }

// The middle square is left bare, so that the patch is in plain sight at the start.
const spare_squares =
  all_squares.filter(square => not [red_seat, blue_seat, Square { x: 0, y: 0 }].has(square))

const fewest_opening_turns = 12

// A game's pace is how many straps are out when it begins.
pub table Pace | straps_out: Size {
  full         | 0
  quick        | 12
}

// The platform starts dead level, and both climbers have plenty to choose from. About one layout in
// a few thousand is like that, so this takes a few milliseconds.
pub fn deal(seed: u32, first: Climber, pace: Pace) -> Game {
  claim result.layout.balance() == Point { x: 0, y: 0 }
  claim result.mover == first and result.straps_out == if pace == :quick { 12 } else { 0 }
  claim every thing: Thing { result.layout.place(thing) is :lying(_) }

  // Either climber would have a dozen ways to begin, so nobody has lost before they've moved.
  claim every climber: Climber {
    Game.from(result.layout, climber, straps_out: result.straps_out) is some(opening)
      and opening.safe_turns().size >= 12
  }

  claim result.loser() is none

  // However a quick game begins, the other climber gets a turn too.
  claim every turn: Turn {
    if pace == :quick and result.after(turn) is some(next) { next.loser() is none }
  }

  var rng = random.new(seed)
  loop {
    layout = scatter(edit rng)
    if layout.balance() != Point { x: 0, y: 0 } { continue }
    game = fair_opening(layout, first, pace) else continue
    if fair_opening(layout, first.other(), pace) is not none { return game }
  }
}

// Returns none if this climber would have too few ways to begin, or could win a quick game at once.
fn fair_opening(layout: Layout, first: Climber, pace: Pace) -> Game? {
  game = try Game.from(layout, first, straps_out: pace.straps_out)
  if game.safe_turns().size < fewest_opening_turns { return none }
  if pace == :quick and can_strand(game, 1) { none } else { game }
}

fn scatter(edit rng: random.Rng) -> Layout {
  var places = [Place.inside(:red); 10]
  for i, square in rng.sample(spare_squares, places.size) { places[i] = :lying(square) }
  Layout { red: red_seat, blue: blue_seat, places }
}
