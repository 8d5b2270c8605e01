test "a seed gives one layout whoever starts, with nothing eaten" {
  seed = u32(each(0, 1, 2, 77, 4_000_000_000))
  layout = deal(seed, :red).layout
  expect layout == deal(seed, :blue).layout
  expect layout != deal(seed + 1, :red).layout
  expect (layout.weight(:red), layout.weight(:blue)) == (6, 6)
}

// The claims on `deal` only cover calls that return.
test "any seed finds a deal, with the middle bare and a dozen ways to begin" (
  seed: u32,
  first: Climber,
) {
  game = deal(seed, first)
  expect game.layout.is_free(Square { x: 0, y: 0 })
  expect game.safe_turns().size >= 12
}
