import ./fixtures { from_diagram }

test "a shuffle needs a free square on the platform" {
  layout = from_diagram("Rk..su. ....... B......")
  expect after_shuffle(layout, :red, each(Direction.left, :right, :wall)) is none
  expect after_shuffle(layout, :red, :drop) == from_diagram(".k..su. R...... B......")
  expect after_shuffle(from_diagram("RB..ksu"), :blue, :left) is none
}

test "a climber reaches diagonally, eats only food and slides only into free squares" {
  layout = from_diagram("Rk..su. .mB.... e......")
  expect available_actions(layout, :red)
    == [:slide(:kettle, :right), :eat(:melon), :slide(:melon, :left), :slide(:melon, :drop)]
  expect after_action(layout, :red, :eat(:melon))
    == from_diagram("Rk..su. ..B.... e......", red_ate: "m")
  expect after_action(layout, :red, :slide(:melon, :drop))
    == from_diagram("Rk..su. ..B.... em.....")
  expect after_action(layout, :red, :eat(each(Thing.kettle, :egg, :loaf))) is none
}
