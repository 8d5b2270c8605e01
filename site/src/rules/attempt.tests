import ./fixtures { random_game }

test "the safe attempts are just the safe turns" {
  for game in random_game(u32(each(0..20))) {
    offered = shuffles(game)
      .filter(shuffled => shuffled.is_safe())
      .flat_map(shuffled => actions_after(game, shuffled))
      .filter(tried => tried.is_safe())
    expect offered.map(tried => (tried.shuffle, tried.action))
      == game.safe_turns().map(turn => (turn.shuffle, some(turn.action)))
  }
}
