// Looks ahead for positions that leave the other climber with no safe turn.
import random
import ./game { Game, most_choices }
import ./rulebook { loses_within, sees_ahead, wins_within }
import ./turn { Turn }

// How many turns to look ahead, counting both climbers'.
pub type Depth = Int where 1 <= it <= 9

// A score is from the mover's side. Being stranded is worse than any shortage of choices.
const stranded = -1000
const unbeatable = 2000

// Returns the best turn that shows up within `depth`. `appetite` is how many points a mouthful is
// worth, and `seed` settles ties.
pub fn choose(game: Game, depth: Depth, appetite: u8 = 0, seed: u32 = 0) -> Turn? {
  claim (result is none) == (game.loser() is not none)
  claim if result is some(turn) { rulebook.is_legal(game, turn) }
  claim if result is some(turn) { sees_ahead(game, turn, depth) }

  var turns = game.safe_turns(), rng = random.new(seed)
  rng.shuffle(edit turns)
  var best = try turns.first(), best_score = -unbeatable
  for at, turn in turns {
    invariant if at == 0 {
      best_score == -unbeatable
    } else {
      gains_at_least(game, best, depth, best_score)
    }

    invariant at == 0 or gains_at_most(game, best, depth, best_score)
    invariant every i in 0..at { gains_at_most(game, turns[i], depth, best_score) }

    next = game.after(turn) else continue
    var worth = -score(next, turns.size, depth - 1, -unbeatable, appetite - best_score)

    // No mouthful is worth a quicker loss or a slower win.
    if turn.action is :eat(_) and worth.abs() < -stranded { worth += appetite }
    if worth > best_score { (best, best_score) = (turn, worth) }
  }

  proof all_turns_set_a_ceiling(game, depth, best_score)
  proof the_best_turn_sees_ahead(game, best, depth, best_score)
  best
}

// Whether the mover can strand the other climber within `depth`, whatever they do.
pub fn can_strand(game: Game, depth: Depth) -> Bool {
  claim result == wins_within(game, depth)

  score(game, 0, depth, -stranded - 1, -stranded) >= -stranded
}

// Negamax with alpha-beta pruning. Only a score between `floor` and `ceiling` is exact. Where the
// search stops, it compares the mover's choices with the `last_choices` that the other climber had.
fn score(game: Game, last_choices: Int, depth: Int, floor: Int, ceiling: Int) -> Int {
  proved require depth >= 0 and floor < ceiling and 0 <= last_choices <= most_choices
  claim if result > floor { is_worth_at_least(game, depth, result) }
  claim if result < ceiling { is_worth_at_most(game, depth, result) }

  // A count of choices is too small for a mouthful to make it look like a win.
  claim if floor < result < ceiling { result.abs() <= most_choices or result.abs() >= -stranded }

  turns = game.safe_turns()
  if turns.is_empty() { return stranded - depth }
  if depth == 0 { return turns.size - last_choices }

  var best = floor
  for at, turn in turns {
    invariant floor <= best < ceiling
    invariant best == floor or best.abs() <= most_choices or best.abs() >= -stranded

    // Some turn so far earns `best`, and none earns more.
    invariant best == floor or is_worth_at_least(game, depth, best)
    invariant every i in 0..at { gains_at_most(game, turns[i], depth, best) }

    next = game.after(turn) else panic("a safe turn can be played")
    best = max(best, -score(next, turns.size, depth - 1, -ceiling, -best))
    proof one_turn_sets_a_floor(game, turn, depth, best)
    if best >= ceiling { break }
  }

  proof all_turns_set_a_ceiling(game, depth, best)
  best
}

// The rest is for the proofs, which follow what a score says about wins and losses. They leave out
// how it ranks the positions in between.

// What a search of this depth scores for a win that takes `limit` turns.
spec fn win_score(depth: Int, limit: Int) -> Int { depth - limit - stranded }

// This score promises no win that the mover hasn't got, and hides no loss.
spec fn is_worth_at_least(game: Game, depth: Int, worth: Int) -> Bool {
  worth < win_score(depth, 0) and every limit in 0..=depth {
    (worth < win_score(depth, limit) or wins_within(game, limit))
      and (worth <= -win_score(depth, limit) or not loses_within(game, limit))
  }
}

// This score misses no win, and threatens no loss that the mover can avoid.
spec fn is_worth_at_most(game: Game, depth: Int, worth: Int) -> Bool {
  worth >= -win_score(depth, 0) and every limit in 0..=depth {
    (worth >= win_score(depth, limit) or not wins_within(game, limit))
      and (worth > -win_score(depth, limit) or loses_within(game, limit))
  }
}

spec fn gains_at_least(game: Game, turn: Turn, depth: Int, worth: Int) -> Bool {
  game.after(turn) is some(next) and is_worth_at_most(next, depth - 1, -worth)
}

spec fn gains_at_most(game: Game, turn: Turn, depth: Int, worth: Int) -> Bool {
  game.after(turn) is some(next) and is_worth_at_least(next, depth - 1, -worth)
}

proof fn one_turn_sets_a_floor(game: Game, turn: Turn, depth: Int, worth: Int) {
  require depth > 0
  claim if gains_at_least(game, turn, depth, worth) { is_worth_at_least(game, depth, worth) }
}

proof fn all_turns_set_a_ceiling(game: Game, depth: Int, worth: Int) {
  require depth > 0 and any turn: Turn { game.after(turn) is not none }
  claim if every turn: Turn {
    game.after(turn) is none or gains_at_most(game, turn, depth, worth)
  } {
    is_worth_at_most(game, depth, worth)
  }
}

proof fn the_best_turn_sees_ahead(game: Game, turn: Turn, depth: Int, worth: Int) {
  require depth > 0 and is_worth_at_most(game, depth, worth)
  require gains_at_least(game, turn, depth, worth) and gains_at_most(game, turn, depth, worth)
  claim sees_ahead(game, turn, depth)
}
