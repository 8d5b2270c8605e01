import ./fixtures { from_diagram, red_to_move }
import ./layout { Point }

// Blue has eaten everything, and sits in the middle.
const only_cookware = """
  .......
  ......k
  s..BR..
  ....u..
  .......
  """

expect from_diagram(only_cookware).balance() == Point { x: 12, y: -2 }

test "a shuffle may land on the boundary, but not past it" {
  expect red_to_move(only_cookware, 6).patch().right == 18
  expect red_to_move(only_cookware, 6).shuffled(:right)?.balance() == Point { x: 18, y: -2 }
  expect red_to_move(only_cookware, 6, red_ate: "e").shuffled(:right) is none
}

test "an action may land on the boundary, but not past it" {
  game = red_to_move(only_cookware, 6)
  next = game.after(Turn { shuffle: :right, action: :slide(:kettle, :drop) }) else panic("refused")
  expect next.layout.balance() == Point { x: 18, y: 3 }
  expect (next.mover, next.straps_out) == (:blue, 7)
  expect game.after(Turn { shuffle: :right, action: :slide(:saucepan, :right) }) is none
}

test "a safe action doesn't excuse an unsafe shuffle" {
  turn = Turn { shuffle: :right, action: :slide(:kettle, :left) }
  expect red_to_move(only_cookware, 9).after(turn) is not none
  expect red_to_move(only_cookware, 10).after(turn) is none
}

test "a turn can't end on the strip that its strap takes away" {
  turn = Turn { shuffle: :right, action: :slide(:kettle, :drop) }
  expect red_to_move(only_cookware, 8).after(turn) is not none
  expect red_to_move(only_cookware, 9).after(turn) is none
}

test "a climber who can reach nothing has lost" {
  expect red_to_move("R...... ....... ...Bksu", 0).loser() == :red
  expect red_to_move("R.u.... ....... ...Bks.", 0).loser() is none
}

test "a game can't start off balance, or with two on a square" {
  expect Game.from(from_diagram(only_cookware), :red, straps_out: 17) is not none
  expect Game.from(from_diagram(only_cookware), :red, straps_out: 18) is none
  layout = from_diagram(only_cookware)
  expect Game.from(Layout { ..layout, red: layout.blue }, :red) is none
  expect Game.from(layout.with_place(:saucepan, layout.place(:kettle)), :red) is none
  expect Game.from(layout.with_place(:saucepan, :lying(layout.red)), :red) is none
}

test "a game can't start with cookware inside a climber" {
  layout = from_diagram("....... ....m.. ..sBRk. ...u...")
  (thing, eater) = (each(Thing.kettle, :skillet, :saucepan, :melon), each(Climber.red, :blue))
  expect (Game.from(layout.with_place(thing, :inside(eater)), :red) is none) == (thing != :melon)
}
