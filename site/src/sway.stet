// How the side view moves toward each new layout. This is only for show, and no rule reads it.
import ./rules/cargo { Climber, Thing }
import ./rules/layout { Layout }

pub data Spot { x: F64 = 0.0, y: F64 = 0.0 }

fn Spot.plus(self, other: Spot, times: F64) -> Spot {
  Spot { x: @x + other.x * times, y: @y + other.y * times }
}

fn Spot.minus(self, other: Spot) -> Spot { @plus(other, -1.0) }
fn Spot.is_near(self, other: Spot) -> Bool { (@x - other.x).abs() + (@y - other.y).abs() < 0.1 }

pub type Load = climber(Climber) | thing(Thing)

// `spot` is in squares.
pub data Figure { key load: Load, spot: Spot }

// `lean` is in notches, and swings about the balance point as if on a spring.
pub data Sway { lean: Spot, speed: Spot = Spot {}, figures: List<Figure> }

const stiffness = 32.0
const damping = 3.2
const glide_rate = 9.0

pub fn at_rest(layout: Layout) -> Sway {
  loads = Thing.all.map(thing => (Load.thing(thing), layout.square(thing)))
    + Climber.all.map(climber => (Load.climber(climber), layout.seat(climber)))
  point = layout.balance()
  Sway {
    lean: Spot { x: F64(point.x), y: F64(point.y) },
    figures: loads.map(((load, square)) => Figure {
      load,
      spot: Spot { x: F64(square.x), y: F64(square.y) },
    }),
  }
}

pub fn Sway.advance(edit self, goal: Sway, seconds: F64) {
  @speed = @speed.plus(goal.lean.minus(@lean), stiffness * seconds).plus(@speed, -damping * seconds)
  @lean = @lean.plus(@speed, seconds)
  for i, edit figure in @figures {
    figure.spot = figure.spot.plus(goal.figures[i].spot.minus(figure.spot), glide_rate * seconds)
  }
}

pub fn Sway.has_reached(self, goal: Sway) -> Bool {
  for i, figure in @figures {
    if not figure.spot.is_near(goal.figures[i].spot) { return false }
  }

  @lean.is_near(goal.lean) and @speed.is_near(goal.speed)
}
