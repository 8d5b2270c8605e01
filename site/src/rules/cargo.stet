// Everyone and everything that the platform carries.
import json { Json }

pub const climber_weight = 6
pub const total_weight = 40

pub type Climber = red | blue
Climber is Json

pub fn Climber.other(self) -> Climber {
  claim result != self

  if self == :red { :blue } else { :red }
}

pub table Thing | weight: Int | is_food: Bool {
  kettle        | 5           | false
  skillet       | 4           | false
  saucepan      | 3           | false
  melon         | 4           | true
  loaf          | 3           | true
  pancakes      | 3           | true
  cheese        | 2           | true
  banana        | 2           | true
  egg           | 1           | true
  doughnut      | 1           | true
}

Thing is Json

claim total_weight == 2 * climber_weight + Thing.all.sum(thing => thing.weight)
claim climber_weight == 6 and total_weight == 40
claim every thing: Thing { 1 <= thing.weight <= 5 }

claim every thing: Thing {
  thing.is_food == (thing is not :kettle | :skillet | :saucepan)
}
