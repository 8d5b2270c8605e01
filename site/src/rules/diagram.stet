// Reads a layout that's drawn as text, with the wall at the top.
import ./cargo { Thing }
import ./grid { Column, Row, Square, last_column, last_row }
import ./layout { Layout, Place }

table letter(thing: Thing) -> u8 {
  :kettle   => 'k'
  :skillet  => 's'
  :saucepan => 'u'
  :melon    => 'm'
  :loaf     => 'l'
  :pancakes => 'p'
  :cheese   => 'c'
  :banana   => 'b'
  :egg      => 'e'
  :doughnut => 'd'
}

// `rows` has a word for each row, in which R and B are the climbers. Food that isn't drawn is
// inside Red if its letter is in `red_ate`, and otherwise inside Blue.
pub fn parse(rows: Str, red_ate: Str = "") -> Layout? {
  var places = [Place.inside(:blue); 10]
  for thing in Thing.all {
    if locate(rows, letter(thing)) is some(square) {
      places[Int(thing)] = :lying(square)
    } else if not thing.is_food {
      return none
    } else if red_ate.bytes.has(letter(thing)) {
      places[Int(thing)] = :inside(:red)
    }
  }

  Layout { red: try locate(rows, 'R'), blue: try locate(rows, 'B'), places }
}

fn locate(rows: Str, wanted: u8) -> Square? {
  for y, row in rows.words().list() {
    x = row.bytes.find(wanted) else continue
    return Square { x: try Column.of(x - last_column), y: try Row.of(y - last_row) }
  }

  none
}
