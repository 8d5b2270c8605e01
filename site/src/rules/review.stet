// A finished game, and the verdicts on its turns as far as they've been worked out.
import ./rulebook { has_win_in_sight }
import ./sitting { Sitting }
import ./verdict { Verdict, judge }

// Other files can't write these fields, so a verdict is never shown against the wrong turn.
pub type Review { pub readonly played: Sitting, pub readonly verdicts: List<Verdict?> }
  claim @played.game.loser() is not none
  claim @verdicts.size == @played.steps.size
  claim every at in 0..@verdicts.size {
    if @verdicts[at] is some(found) {
      found.from == @played.steps[at].from and found.played == @played.steps[at].turn
    }
  }

// Returns none while the game goes on.
pub fn Review.of(played: Sitting) -> Review? {
  claim result?.played == if played.game.loser() is none { none } else { played }

  if played.game.loser() is none { return none }
  Review { played, verdicts: played.steps.map(_ => none) }
}

pub fn Review.is_complete(self) -> Bool {
  claim result == every found in @verdicts { found is not none }

  @verdicts.all(found => found is not none)
}

// Judges one more turn. It goes from last to first, since late turns are the quickest to judge,
// and usually settle where to open.
pub fn Review.advanced(self) -> Review {
  claim result.played == @played
  claim every at in 0..@verdicts.size {
    @verdicts[at] is none or result.verdicts[at] == @verdicts[at]
  }

  claim @is_complete()
    or any at in 0..@verdicts.size { @verdicts[at] is none and result.verdicts[at] is not none }

  at = @verdicts.find_last_where(found => found is none) else return self
  var next = self
  next.verdicts[at] = judge(@played.steps[at].from, @played.steps[at].turn)
  next
}

// The turn that decided the game, at which a look back begins. A case holds its index.
pub type DecidingTurn = last_slip(Size) | first_win(Size) | no_turns

// Returns none until enough turns have been judged to tell.
pub fn Review.deciding_turn(self) -> DecidingTurn? {
  spec turns = @played.steps.size
  claim if @is_complete() { result is not none }
  claim if result is some(:last_slip(at)) {
    at < turns
      and @is_losers_slip(at)
      and every later in at + 1..turns { not @is_losers_slip(later) }
  }

  claim if result is some(:first_win(at)) {
    at < turns
      and @is_winners_chance(at)
      and every earlier in 0..at { not @is_winners_chance(earlier) }
      and every other in 0..turns { not @is_losers_slip(other) }
  }

  claim if result is some(:no_turns) { turns == 0 }

  proof if turns > 0 { the_last_turn_was_a_win(self) }
  loser = @played.game.mover
  var deciding = DecidingTurn.no_turns
  for at in reverse 0..@verdicts.size {
    invariant every later in at..turns { not @is_losers_slip(later) }
    invariant match deciding {
      :last_slip(_) => false
      :first_win(first) => at <= first < turns
        and @is_winners_chance(first)
        and every other in at..first { not @is_winners_chance(other) }
      :no_turns => every later in at..turns { not @is_winners_chance(later) }
    }

    found = try @verdicts[at]
    if found.from.mover == loser and found.is_slip { return :last_slip(at) }
    if found.from.mover != loser and found.win is not none { deciding = :first_win(at) }
  }

  deciding
}

spec fn Review.is_losers_slip(self, at: Int) -> Bool {
  step = @played.steps[at]
  @played.game.loser() == step.from.mover and rulebook.is_slip(step.from, step.turn)
}

spec fn Review.is_winners_chance(self, at: Int) -> Bool {
  step = @played.steps[at]
  @played.game.loser() != step.from.mover and has_win_in_sight(step.from)
}

// So there's a turn to open at, even with no slip.
proof fn the_last_turn_was_a_win(review: Review) {
  require review.played.steps.size > 0
  claim review.is_winners_chance(review.played.steps.size - 1)

  last = review.played.steps[review.played.steps.size - 1]
  prove rulebook.has_win_in(last.from, 1)
}
