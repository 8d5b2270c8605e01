import ./fixtures { played, random_game }

// The same scores, with nothing pruned.
fn plain_score(game: Game, last_choices: Int, depth: Int) -> Int {
  turns = game.safe_turns()
  if depth == 0 and not turns.is_empty() { return turns.size - last_choices }
  turns.map(turn => -plain_score(played(game, turn), turns.size, depth - 1)).max()
    else (-1000 - depth)
}

fn plain_worth(game: Game, turn: Turn, depth: Int, appetite: Int) -> Int {
  worth = -plain_score(played(game, turn), game.safe_turns().size, depth - 1)
  if turn.action is :eat(_) and -1000 < worth < 1000 { worth + appetite } else { worth }
}

test "the chosen turn is as good as any that a search without pruning finds" {
  set_time_limit(120s)
  (seed, depth, appetite) = (u32(each(0..6)), each(1..=3), u8(each(0, 5)))
  for game in random_game(seed) {
    best = game.safe_turns().map(turn => plain_worth(game, turn, depth, appetite)).max()
    chosen = choose(game, depth, appetite: appetite, seed: seed)
    expect chosen.map(turn => plain_worth(game, turn, depth, appetite)) == best
    expect can_strand(game, depth) == (plain_score(game, 0, depth) >= 1000)
  }
}

// With nothing pruned, an early position has too many lines to follow this far.
test "the chosen turn is the best four and five turns deep too, once eight straps are out" {
  set_time_limit(120s)
  (seed, depth) = (u32(each(0..12)), each(4..=5))
  appetite = u8(seed % 2)  // A hint's or Ingrid's.
  for game in random_game(seed).filter(position => position.straps_out >= 8) {
    worths = Map.of(game.safe_turns(), turn => (turn, plain_worth(game, turn, depth, appetite)))
    chosen = choose(game, depth, appetite: appetite, seed: seed)
    expect chosen.map(turn => worths[turn]) == worths.values().max()
  }
}

test "a turn that strands the other climber is never passed up, even for food" {
  var chances = 0
  for seed in 0..20 {
    for game in random_game(u32(seed)) {
      if game.safe_turns().all(turn => played(game, turn).loser() is none) { continue }
      chances += 1
      chosen = choose(game, 3, appetite: 200) else panic("there's a safe turn")
      expect played(game, chosen).loser() == game.mover.other()
    }
  }

  expect chances > 10
}
