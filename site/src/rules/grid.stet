// The platform's squares, counted from the one in its middle.
import json { Json }

pub const last_column = 3
pub const last_row = 2

pub type Column = Int where -last_column <= it <= last_column
pub type Row = Int where -last_row <= it <= last_row

// x grows to the right, and y grows away from the wall.
pub data Square is Json { x: Column, y: Row }

pub const all_squares = list_squares()

fn list_squares() -> List<Square> {
  var squares = List<Square>()
  for y in -last_row..=last_row {
    for x in -last_column..=last_column { squares.push(Square { x, y }) }
  }

  squares
}

pub table Direction | dx: Int | dy: Int | words: Str {
  left              | -1      | 0       | "left"
  right             | 1       | 0       | "right"
  wall              | 0       | -1      | "toward the wall"
  drop              | 0       | 1       | "toward the drop"
}

Direction is Json

// Returns none for a step off the platform.
pub fn Square.step(self, direction: Direction) -> Square? {
  Square { x: try Column.of(@x + direction.dx), y: try Row.of(@y + direction.dy) }
}

// A climber can reach the eight squares around their own.
pub fn Square.reaches(self, other: Square) -> Bool {
  claim result == (self != other and -1 <= @x - other.x <= 1 and -1 <= @y - other.y <= 1)

  max((@x - other.x).abs(), (@y - other.y).abs()) == 1
}

expect Square { x: 2, y: 2 }.step(:right) == Square { x: 3, y: 2 }
expect Square { x: 2, y: 2 }.step(:wall) == Square { x: 2, y: 1 }
expect Square { x: 2, y: 2 }.step(:drop) is none
expect Square { x: -3, y: 0 }.step(:left) is none
