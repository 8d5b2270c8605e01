// Looking back over a finished game. This works on a copy, and has no way to the game or its save.
import ./rules/review { Review }
import ./rules/sitting { Sitting }
import ./rules/verdict { Verdict }
import ./thinking

var review: Review? = none
pub live is_open = @review is not none
pub live reviewed = @review?.played
pub live last = @reviewed?.steps.size else 0

pub live is_working = @review?.is_complete() == false
pub live deciding_turn = @review?.deciding_turn()

// A position is known by how many turns came before it. A person's choice outranks the deciding
// turn, which may be found later.
var chosen: Size? = none

pub live at = @chosen else match @deciding_turn {
  some(:last_slip(turn) | :first_win(turn)) => turn
  some(:no_turns) | none => @last
}

// The game as it was at that position.
pub live rewound = @reviewed?.rewound(@at)

// The turn that was taken from the position that's shown, unless that's the final one.
pub live step = @reviewed?.steps.get(@at)
pub live verdict = verdict_at(@at)

// Returns none for a turn that hasn't been judged yet, and for the final position.
pub fn verdict_at(position: Size) -> Verdict? { try @review?.verdicts.get(position) }

pub fn open(played: Sitting) {
  claim never uses Storage

  (@review, @chosen) = (Review.of(played), none)
  judge_turns()
}

pub fn close() {
  claim never uses Storage

  judge_turns.stop()
  @review = none
}

action judge_turns() {
  restart if running

  while @review is some(so_far) and not so_far.is_complete() {
    @review = await thinking.run(() => so_far.advanced())
  }
}

pub fn go_to(position: Size) {
  claim never uses Storage

  @chosen = position
}

pub fn previous() { go_to(max(@at - 1, 0)) }

pub fn next() { go_to(min(@at + 1, @last)) }
