import ./fixtures { drawn }

test "a shuffle needs a free square on the platform" {
  layout = drawn("Rk..su. ....... B......")
  expect after_shuffle(layout, :red, each(Direction.left, :right, :wall)) is none
  expect after_shuffle(layout, :red, :drop) == drawn(".k..su. R...... B......")
  expect after_shuffle(drawn("RB..ksu"), :blue, :left) is none
}

test "a climber reaches diagonally, eats only food and slides only into free squares" {
  layout = drawn("Rk..su. .mB.... e......")
  expect available_actions(layout, :red)
    == [:slide(:kettle, :right), :eat(:melon), :slide(:melon, :left), :slide(:melon, :drop)]
  expect after_action(layout, :red, :eat(:melon)) == drawn("Rk..su. ..B.... e......", red_ate: "m")
  expect after_action(layout, :red, :slide(:melon, :drop)) == drawn("Rk..su. ..B.... em.....")
  expect after_action(layout, :red, :eat(each(Thing.kettle, :egg, :loaf))) is none
}
