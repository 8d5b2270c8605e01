// The page tells players that whatever moves one square moves the balance point by its own weight
// in notches. This proves it.
import ./cargo { Climber, Thing }
import ./grid { Direction }
import ./layout { Layout }
import ./rulebook

// A shuffle moves the balance point by as many notches as the climber weighs.
pub proof fn shuffle_moves_the_point(
  before: Layout,
  next: Layout,
  climber: Climber,
  way: Direction,
) {
  require rulebook.is_shuffle(before, next, climber, way)
  claim next.balance().x == before.balance().x + before.weight(climber) * way.dx
  claim next.balance().y == before.balance().y + before.weight(climber) * way.dy

  shuffle_moves_breakfast(before, next, climber, way, Thing.all)
}

// A slide moves it by as many as the thing weighs.
pub proof fn slide_moves_the_point(
  before: Layout,
  next: Layout,
  climber: Climber,
  thing: Thing,
  way: Direction,
) {
  require rulebook.is_action(before, next, climber, :slide(thing, way))
  claim next.balance().x == before.balance().x + thing.weight * way.dx
  claim next.balance().y == before.balance().y + thing.weight * way.dy

  sum_differs_at(
    Thing.all,
    Int(thing),
    it => it.weight * before.square(it).x,
    it => it.weight * next.square(it).x,
  )
  sum_differs_at(
    Thing.all,
    Int(thing),
    it => it.weight * before.square(it).y,
    it => it.weight * next.square(it).y,
  )
}

// Of these things, a shuffle moves just those that the climber has eaten.
proof fn shuffle_moves_breakfast(
  before: Layout,
  next: Layout,
  climber: Climber,
  way: Direction,
  things: [Thing],
) {
  require rulebook.is_shuffle(before, next, climber, way)

  spec eaten = things.sum(it => if before.place(it) == :inside(climber) { it.weight } else { 0 })
  claim things.sum(it => it.weight * next.square(it).x)
    == things.sum(it => it.weight * before.square(it).x) + eaten * way.dx
  claim things.sum(it => it.weight * next.square(it).y)
    == things.sum(it => it.weight * before.square(it).y) + eaten * way.dy

  if things.size > 0 {
    shuffle_moves_breakfast(before, next, climber, way, things[..things.size - 1])
  }
}
