test "a puzzle is solved only by winning in time" {
  solution = Turn { shuffle: :left, action: :eat(:pancakes) }
  begun = Sitting { mode: :puzzle(:one_more_bite), game: Puzzle.one_more_bite.game() }
  won = begun.after(solution) else panic("it's safe")
  expect won.is_conquered() and not begun.is_conquered()

  late = Sitting { ..won, steps: won.steps + won.steps }
  expect not late.is_conquered()
  expect Sitting { ..late, mode: :versus(:doug) }.is_conquered()
  expect not Sitting { ..late, mode: :friends }.is_conquered()
}
