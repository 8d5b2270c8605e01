import ./fixtures { from_diagram, played, red_to_move }

test "a seed gives one layout whoever starts, with nothing eaten" {
  (seed, pace) = (u32(each(0, 1, 2, 77, 4_000_000_000)), each(Pace.full, :quick))
  layout = deal(seed, :red, pace).layout
  expect layout == deal(seed, :blue, pace).layout
  expect layout != deal(seed + 1, :red, pace).layout
  expect (layout.weight(:red), layout.weight(:blue)) == (6, 6)
}

// The claims on `deal` only cover calls that return.
test "any seed finds a deal, with the middle bare and a dozen ways to begin" (
  seed: u32,
  first: Climber,
) {
  game = deal(seed, first, each(Pace.full, :quick))
  expect game.layout.is_free(Square { x: 0, y: 0 })
  expect game.safe_turns().size >= 12
}

test "a seed gives the full game that it gave before there were quick ones" {
  expect deal(0, :red, :full) == red_to_move(".p....c .b.d.m. sR...B. e.l...u ....k..", 0)
  expect deal(77, :red, :full) == red_to_move("c..l..s ...ud.. .R...Be .m...b. k.....p", 0)
}

test "a quick game begins on the smaller patch, with the left strap next" {
  game = deal(0, :red, :quick)
  (now, next) = (game.patch(), game.next_patch())
  expect (now.left, now.right, now.wall, now.drop) == (15, 15, 9, 9)
  expect (next.left, next.right, next.wall, next.drop) == (12, 15, 9, 9)
}

test "a layout that Red wins at once is refused for a quick game, though it's fit for a full one" {
  rows = ".b..... e..ks.d .R..lB. .m..cp. ..u...."
  game = red_to_move(rows, 12)
  expect game.layout.balance() == Point { x: 0, y: 0 } and game.safe_turns().size >= 12
  expect played(game, Turn { shuffle: :right, action: :eat(:melon) }).loser() == :blue
  expect fair_opening(from_diagram(rows), :red, :quick) is none
  expect fair_opening(from_diagram(rows), :red, :full) is not none
}

test "every first turn of a quick game leaves a reply" (seed: u32, first: Climber) {
  game = deal(seed, first, :quick)
  for turn in game.safe_turns() { expect played(game, turn).loser() is none }
}
