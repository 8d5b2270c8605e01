// Puts turns into English.
import ./rules/attempt { Attempt }
import ./rules/cargo { Climber }
import ./rules/grid { Direction }
import ./rules/layout { Point }
import ./rules/sitting { Sitting }
import ./rules/turn { Action, Turn }
import ./rules/verdict { WinLength }

pub fn name(current: Sitting, climber: Climber) -> Text {
  match (climber, current.rival()) {
    (:red, none) => "Red"
    (:blue, none) => "Blue"
    (:red, some(_)) => "You"
    (:blue, some(rival)) => rival.title
  }
}

pub fn command(action: Action) -> Text {
  match action {
    :eat(thing) => "Eat the {thing.name}"
    :slide(thing, direction) => "Slide the {thing.name} {direction.words}"
  }
}

// The last thing that an attempt does, as in "Shuffle left".
pub fn choice(tried: Attempt) -> Text {
  tried.action.map(command) else "Shuffle {tried.shuffle.words}"
}

pub fn overshoot(tried: Attempt) -> Text {
  (edge, notches) = tried.overshoot()
  "{notches.with_noun("notch", "notches")} past the {edge.name} edge"
}

pub fn report(taken: Turn) -> Text {
  deed = match taken.action {
    :eat(thing) => "ate the {thing.name}"
    :slide(thing, direction) => "slid the {thing.name} {direction.words}"
  }

  "Shuffled {taken.shuffle.words} and {deed}."
}

// A whole turn, as in "shuffle left, eat the loaf".
pub fn outline(taken: Turn) -> Text {
  "shuffle {taken.shuffle.words}, {command(taken.action).lower_ascii()}"
}

pub fn prospect(win: WinLength?) -> Text {
  if win is some(length) { "a win in {length}" } else { "no win in sight" }
}

pub fn lean(point: Point) -> Text {
  var parts = List<Text>()
  for way in Direction.all {
    notches = point.x * way.dx + point.y * way.dy
    if notches > 0 { parts.push("{notches} {way.words}") }
  }

  if parts.is_empty() { "Dead level" } else { "Leaning {parts.join(" and ")}" }
}

expect lean(Point { x: 0, y: 0 }) == "Dead level"
expect lean(Point { x: -2, y: -7 }) == "Leaning 2 left and 7 toward the wall"
