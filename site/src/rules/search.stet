// Looks ahead for positions that leave the other climber with no safe turn.
import random
import ./game { Game }
import ./rulebook
import ./turn { Turn }

// How many turns to look ahead, counting both climbers'.
pub type Depth = Int where 1 <= it <= 9

// A score is from the mover's side. Being stranded is worse than any shortage of choices.
const stranded = -1000
const unbeatable = 2000

// Returns the best turn that shows up within `depth`. `appetite` is how many points a mouthful is
// worth, and `seed` settles ties.
pub fn choose(game: Game, depth: Depth, appetite: u8 = 0, seed: u32 = 0) -> Turn? {
  claim (result is none) == (game.loser() is not none)
  claim if result is some(turn) { rulebook.is_legal(game, turn) }

  var turns = game.safe_turns(), rng = random.new(seed)
  rng.shuffle(edit turns)
  var best = try turns.first(), best_score = -unbeatable
  for turn in turns {
    next = game.after(turn) else continue
    var worth = -score(next, turns.size, depth - 1, -unbeatable, appetite - best_score)

    // No mouthful is worth a quicker loss or a slower win.
    if turn.action is :eat(_) and worth.abs() < -stranded { worth += appetite }
    if worth > best_score { (best, best_score) = (turn, worth) }
  }

  best
}

// Whether the mover can strand the other climber within `depth`, whatever they do.
pub fn can_strand(game: Game, depth: Depth) -> Bool {
  score(game, 0, depth, -stranded - 1, -stranded) >= -stranded
}

// Negamax with alpha-beta pruning. Only a score between `floor` and `ceiling` is exact. Where the
// search stops, it compares the mover's choices with the `last_choices` that the other climber had.
fn score(game: Game, last_choices: Int, depth: Int, floor: Int, ceiling: Int) -> Int {
  turns = game.safe_turns()
  if turns.is_empty() { return stranded - depth }
  if depth == 0 { return turns.size - last_choices }

  var best = floor
  for turn in turns {
    next = game.after(turn) else panic("a safe turn can be played")
    best = max(best, -score(next, turns.size, depth - 1, -ceiling, -best))
    if best >= ceiling { break }
  }

  best
}
