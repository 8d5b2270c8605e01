// What a climber can try on their turn, and what it does to the layout, safe or not.
import json { Json }
import ./cargo { Climber, Thing }
import ./grid { Direction }
import ./layout { Layout }
import ./rulebook

pub type Action = eat(Thing) | slide(Thing, Direction)
Action is Json

pub data Turn is Json { shuffle: Direction, action: Action }

const all_actions: List<Action> = Thing.all.flat_map(
  thing => [Action.eat(thing)] + Direction.all.map(way => Action.slide(thing, way))
)

pub fn Action.thing(self) -> Thing {
  match self {
    :eat(thing) | :slide(thing, _) => thing
  }
}

// Returns none if the square is taken, or off the platform.
pub fn after_shuffle(layout: Layout, climber: Climber, direction: Direction) -> Layout? {
  claim (result is not none) == rulebook.has_room(layout, layout.seat(climber), direction)
  claim if result is some(next) { rulebook.is_shuffle(layout, next, climber, direction) }

  seat = try layout.seat(climber).step(direction)
  if not layout.is_free(seat) { return none }
  if climber == :red { Layout { ..layout, red: seat } } else { Layout { ..layout, blue: seat } }
}

// Returns none if the thing is out of reach, can't be eaten or has nowhere to slide to.
pub fn after_action(layout: Layout, climber: Climber, action: Action) -> Layout? {
  claim (result is not none) == rulebook.can_try(layout, climber, action)
  claim if result is some(next) { rulebook.is_action(layout, next, climber, action) }

  :lying(square) = layout.place(action.thing()) else return none
  if not layout.seat(climber).reaches(square) { return none }

  match action {
    :eat(thing) => if thing.is_food { layout.with_place(thing, :inside(climber)) } else { none }
    :slide(thing, direction) => {
      target = try square.step(direction)
      if layout.is_free(target) { layout.with_place(thing, :lying(target)) } else { none }
    }
  }
}

pub fn things_in_reach(layout: Layout, climber: Climber) -> List<Thing> {
  claim every thing: Thing {
    result.has(thing)
      == (layout.place(thing) is :lying(square) and layout.seat(climber).reaches(square))
  }

  Thing.all.filter(
    thing => layout.place(thing) is :lying(square) and layout.seat(climber).reaches(square)
  )
}

pub fn available_actions(layout: Layout, climber: Climber) -> List<Action> {
  claim every action: Action {
    result.has(action) == rulebook.can_try(layout, climber, action)
  }

  claim result.all_distinct(action => action)
  claim result.size <= 50

  proof filter_repeats_nothing(
    all_actions,
    action => after_action(layout, climber, action) is not none,
  )
  all_actions.filter(action => after_action(layout, climber, action) is not none)
}

proof fn filter_repeats_nothing(actions: [Action], is_kept: fn(Action) -> Bool) {
  require actions.all_distinct(action => action)
  claim actions.filter(is_kept).all_distinct(action => action)

  if actions.size > 0 { filter_repeats_nothing(actions[..actions.size - 1], is_kept) }
}
