import ./diagram

test "the balance counts both climbers and everything that's lying about" {
  rows = """
    k.....e
    .R..m..
    ..s..d.
    l..uB..
    .pc...b
    """
  layout = diagram.parse(rows) else panic("a bad diagram")

  // Across: -15 + 3 - 12 + 4 - 4 + 2 - 9 + 0 + 6 - 6 - 2 + 6. Outward: -12 - 10 + 12 + 14.
  expect layout.balance() == Point { x: -27, y: 4 }
  expect layout.is_free(Square { x: 0, y: 0 })
  expect not layout.is_free(Square { x: -1, y: 0 })
  expect not layout.is_free(Square { x: 1, y: 1 })
}

test "eaten food weighs on its eater's square" {
  layout = diagram.parse("R...... ....... ..ksu.. ....B.. .......", red_ate: "me")
    else panic("a bad diagram")
  expect layout.eaten_by(:red) == [:melon, :egg]
  expect (layout.weight(:red), layout.weight(:blue)) == (11, 17)
  expect layout.balance() == Point { x: -33 - 5 + 3 + 17, y: -22 + 17 }
}

test "a diagram needs both climbers and all the cookware" {
  expect diagram.parse("RBksu") is not none
  expect diagram.parse(each("Rksu", "Bksu", "RBks", "RBks...u")) is none
}
