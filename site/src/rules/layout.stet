// Where everything is, and where that puts the balance point.
import json { Json }
import ./cargo { Climber, Thing, climber_weight, total_weight }
import ./grid { Square, last_column }

// Food that's eaten stays on the platform, inside whoever ate it.
pub type Place = lying(Square) | inside(Climber)
Place is Json

// `places` is in the order of Thing's cases.
pub data Layout is Json { red: Square, blue: Square, places: [Place; 10] }

// A point is measured in notches from the platform's middle. A square is `total_weight` notches
// wide, so the balance point always falls on a whole notch, and nothing is ever divided.
pub data Point { x: Notches, y: Notches }
pub type Notches = Int where -last_column * total_weight <= it <= last_column * total_weight

pub fn Layout.seat(self, climber: Climber) -> Square {
  if climber == :red { @red } else { @blue }
}

pub fn Layout.place(self, thing: Thing) -> Place { @places[Int(thing)] }

pub fn Layout.with_place(self, thing: Thing, place: Place) -> Layout {
  var changed = self
  changed.places[Int(thing)] = place
  changed
}

// The square that bears this thing's weight.
pub fn Layout.square(self, thing: Thing) -> Square {
  claim if @place(thing) is :lying(square) { result == square }
  claim if @place(thing) == :inside(:red) { result == @red }
  claim if @place(thing) == :inside(:blue) { result == @blue }

  match @place(thing) {
    :lying(square) => square
    :inside(climber) => @seat(climber)
  }
}

pub fn Layout.eaten_by(self, climber: Climber) -> List<Thing> {
  Thing.all.filter(thing => @place(thing) == :inside(climber))
}

// A climber's own weight, and that of their breakfast so far.
pub fn Layout.weight(self, climber: Climber) -> Int {
  climber_weight
    + Thing.all.sum(thing => if @place(thing) == :inside(climber) { thing.weight } else { 0 })
}

pub fn Layout.is_free(self, square: Square) -> Bool {
  @red != square and @blue != square and not @places.has(:lying(square))
}

// No square has two climbers or things on it.
pub fn Layout.is_uncrowded(self) -> Bool {
  @red != @blue and Thing.all.all(thing => @is_alone(thing))
}

fn Layout.is_alone(self, thing: Thing) -> Bool {
  :lying(square) = @place(thing) else return true
  square != @red
    and square != @blue
    and Thing.all.all(other => other == thing or @place(other) != :lying(square))
}

pub fn Layout.is_only_food_eaten(self) -> Bool {
  Thing.all.all(thing => thing.is_food or @place(thing) is :lying(_))
}

pub fn Layout.balance(self) -> Point {
  claim balances_at(self, result)

  Point {
    x: climber_weight * (@red.x + @blue.x)
      + Thing.all.sum(thing => thing.weight * @square(thing).x),
    y: climber_weight * (@red.y + @blue.y)
      + Thing.all.sum(thing => thing.weight * @square(thing).y),
  }
}

// The law of the lever: on a pivot at this point, the turning forces would cancel exactly.
pub spec fn balances_at(layout: Layout, pivot: Point) -> Bool {
  across = climber_weight * (layout.red.x * total_weight - pivot.x)
    + climber_weight * (layout.blue.x * total_weight - pivot.x)
    + Thing.all.sum(thing => thing.weight * (layout.square(thing).x * total_weight - pivot.x))
  outward = climber_weight * (layout.red.y * total_weight - pivot.y)
    + climber_weight * (layout.blue.y * total_weight - pivot.y)
    + Thing.all.sum(thing => thing.weight * (layout.square(thing).y * total_weight - pivot.y))
  across == 0 and outward == 0
}
