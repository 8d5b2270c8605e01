test "each strap brings in its own edge" {
  expect after_straps(0) == Patch { left: 24, right: 24, wall: 18, drop: 18 }
  expect after_straps(1) == Patch { left: 21, right: 24, wall: 18, drop: 18 }
  expect after_straps(2) == Patch { left: 21, right: 21, wall: 18, drop: 18 }
  expect after_straps(7) == Patch { left: 18, right: 18, wall: 12, drop: 15 }
  expect after_straps(29) == Patch { left: 0, right: 3, wall: 0, drop: 0 }
  expect after_straps(each(30, 1000)) == Patch { left: 0, right: 0, wall: 0, drop: 0 }
}

test "the strap that's announced is the one that's let out" {
  (straps_out, edge) = (each(0..24), Direction.all[each(0..4)])
  middle = Point { x: 0, y: 0 }
  lost =
    after_straps(straps_out).room(middle, edge) - after_straps(straps_out + 1).room(middle, edge)
  expect lost == if edge == next_strap(straps_out) { 3 } else { 0 }
}

test "the boundary is safe, and one notch past it isn't" {
  patch = Patch { left: 3, right: 6, wall: 9, drop: 12 }
  expect patch.holds(Point { x: each(-3, 6), y: each(-9, 12) })
  expect not patch.holds(Point { x: each(-4, 7), y: 0 })
  expect not patch.holds(Point { x: 0, y: each(-10, 13) })
  expect patch.tightest_edge(Point { x: 7, y: -11 }) == :wall
}
