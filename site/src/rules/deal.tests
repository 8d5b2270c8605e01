test "a seed gives one layout whoever starts, with nothing eaten" {
  seed = u32(each(0, 1, 2, 77, 4_000_000_000))
  layout = deal(seed, :red).layout
  expect layout == deal(seed, :blue).layout
  expect layout != deal(seed + 1, :red).layout
  expect (layout.weight(:red), layout.weight(:blue)) == (6, 6)
}
