// The rules, written out a second time for the prover to hold the code to. Nothing
// here runs.
import ./cargo { Climber, Thing }
import ./game { Game }
import ./grid { Direction, Square }
import ./layout { Layout }
import ./turn { Action, Turn, after_action, after_shuffle }

spec fn is_step(from: Square, to: Square, direction: Direction) -> Bool {
  match direction {
    :left => to.x == from.x - 1 and to.y == from.y
    :right => to.x == from.x + 1 and to.y == from.y
    :wall => to.x == from.x and to.y == from.y - 1
    :drop => to.x == from.x and to.y == from.y + 1
  }
}

// The next square that way is on the platform, and has nobody and nothing on it.
pub spec fn has_room(layout: Layout, from: Square, direction: Direction) -> Bool {
  -3 <= from.x + direction.dx <= 3
    and -2 <= from.y + direction.dy <= 2
    and not is_step(from, layout.red, direction)
    and not is_step(from, layout.blue, direction)
    and every place in layout.places {
      not (place is :lying(square) and is_step(from, square, direction))
    }
}

pub spec fn can_try(layout: Layout, climber: Climber, action: Action) -> Bool {
  :lying(square) = layout.place(action.thing()) else return false
  layout.seat(climber).reaches(square) and match action {
    :eat(thing) => thing.is_food
    :slide(_, direction) => has_room(layout, square, direction)
  }
}

// The climber has gone one square that way, and nothing else has changed.
pub spec fn is_shuffle(
  before: Layout,
  next: Layout,
  climber: Climber,
  direction: Direction,
) -> Bool {
  is_step(before.seat(climber), next.seat(climber), direction)
    and next.seat(climber.other()) == before.seat(climber.other())
    and next.places == before.places
}

// One thing has been eaten by this climber or has slid one square, and nothing else has changed.
pub spec fn is_action(before: Layout, next: Layout, climber: Climber, action: Action) -> Bool {
  has_moved = match action {
    :eat(thing) => next.place(thing) == :inside(climber)
    :slide(thing, direction) =>
      next.place(thing) is :lying(square) and is_step(before.square(thing), square, direction)
  }

  has_moved and next.red == before.red and next.blue == before.blue and every thing: Thing {
    thing == action.thing() or next.place(thing) == before.place(thing)
  }
}

// The edge that comes in after this turn, counting turns from 0.
pub spec fn strap_after(turn: Int) -> Direction {
  match turn % 4 {
    0 => :left
    1 => :right
    2 => :wall
    else => :drop
  }
}

// How many notches an edge of the patch is from the middle, after so many turns.
pub spec fn extent(edge: Direction, turns: Int) -> Int {
  if turns <= 0 {
    return if edge is :left | :right { 24 } else { 18 }
  }

  before = extent(edge, turns - 1)
  if edge == strap_after(turns - 1) { max(0, before - 3) } else { before }
}

// The balance point is inside the patch that so many turns leave, or on its boundary.
pub spec fn is_safe(layout: Layout, turns: Int) -> Bool {
  -extent(:left, turns) <= layout.balance().x <= extent(:right, turns)
    and -extent(:wall, turns) <= layout.balance().y <= extent(:drop, turns)
}

// How far the balance point is past one edge of that patch. It's negative if there's room to spare.
pub spec fn notches_past(edge: Direction, layout: Layout, turns: Int) -> Int {
  layout.balance().x * edge.dx + layout.balance().y * edge.dy - extent(edge, turns)
}

// Both halves of the turn can be made. The point is inside the patch after the shuffle, and after
// the action it's inside the patch that the next strap leaves.
pub spec fn is_legal(game: Game, turn: Turn) -> Bool {
  after_shuffle(game.layout, game.mover, turn.shuffle) is some(midway)
    and after_action(midway, game.mover, turn.action) is some(ending)
    and is_safe(midway, game.straps_out)
    and is_safe(ending, game.straps_out + 1)
}

pub spec fn is_outcome(game: Game, turn: Turn, next: Game) -> Bool {
  after_shuffle(game.layout, game.mover, turn.shuffle) is some(midway)
    and after_action(midway, game.mover, turn.action) == next.layout
    and next.mover != game.mover
    and next.straps_out == game.straps_out + 1
}

// The mover can strand the other climber within so many turns, counting both climbers', whatever
// the other does.
pub spec fn wins_within(game: Game, turns: Int) -> Bool {
  turns > 0 and any turn: Turn {
    game.after(turn) is some(next) and loses_within(next, turns - 1)
  }
}

// The mover is stranded, or can be within so many turns, whatever they do.
pub spec fn loses_within(game: Game, turns: Int) -> Bool {
  every turn: Turn {
    if game.after(turn) is some(next) { turns > 0 and wins_within(next, turns - 1) }
  }
}

// As far as `depth` turns can show, this turn wins as soon as any does, and loses no sooner than
// it has to.
pub spec fn sees_ahead(game: Game, turn: Turn, depth: Int) -> Bool {
  game.after(turn) is some(next) and every limit in 1..=depth {
    loses_within(next, limit - 1) == wins_within(game, limit)
      and wins_within(next, limit - 1) == loses_within(game, limit)
  }
}

// The mover has "a win in `length`": they can strand the other within that many turns of their own,
// and no fewer. The other climber has a turn between each two of those.
pub spec fn has_win_in(game: Game, length: Int) -> Bool {
  1 <= length <= 3
    and wins_within(game, 2 * length - 1)
    and every fewer in 1..length { not wins_within(game, 2 * fewer - 1) }
}

pub spec fn has_win_in_sight(game: Game) -> Bool {
  any length in 1..=3 { has_win_in(game, length) }
}

// This turn is safe, and is the first of at most `length` that strand the other climber.
pub spec fn begins_win_in(game: Game, turn: Turn, length: Int) -> Bool {
  game.after(turn) is some(next) and loses_within(next, 2 * length - 2)
}

// This turn is safe, and leaves the other climber no win in sight.
pub spec fn gives_nothing_away(game: Game, turn: Turn) -> Bool {
  game.after(turn) is some(next) and not has_win_in_sight(next)
}

pub spec fn is_missed_win(game: Game, turn: Turn) -> Bool {
  any length in 1..=3 {
    has_win_in(game, length) and not begins_win_in(game, turn, length)
  }
}

pub spec fn is_slip(game: Game, turn: Turn) -> Bool {
  game.after(turn) is some(next)
    and has_win_in_sight(next)
    and any other: Turn { gives_nothing_away(game, other) }
}
