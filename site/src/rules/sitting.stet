// One breakfast from its start: who's playing, the position now, and the turns that led to it.
import json { Json }
import ./attempt { Attempt }
import ./cargo { Climber }
import ./deal { Pace, deal }
import ./game { Game }
import ./grid { Direction }
import ./puzzles { Puzzle }
import ./rivals { Plan, Rival }
import ./rulebook
import ./turn { Turn }

pub type Mode = versus(Rival) | friends | puzzle(Puzzle)
Mode is Json

// Any game but a puzzle begins with a deal.
pub type DealtMode = Mode where it is not :puzzle(_)

pub data Step is Json { from: Game, turn: Turn }

// Other files can't write these fields, and a saved sitting that breaks a claim isn't loaded.
pub type Sitting {
  pub readonly mode: Mode,
  pub readonly game: Game,
  pub readonly steps: List<Step> = [],
}
  // Each step's turn is legal and leads to the next step, and the last leads to the position now.
  claim every at in 0..@steps.size {
    @steps[at].from.after(@steps[at].turn) == position_after(at + 1, @steps, @game)
  }
  claim if @mode is :puzzle(puzzle) { position_after(0, @steps, @game) == puzzle.game() }

pub Sitting is Json

fn position_after(turns: Size, steps: [Step], latest: Game) -> Game {
  if turns < steps.size { steps[turns].from } else { latest }
}

// Starting a game

pub fn Sitting.dealt(mode: DealtMode, first: Climber, pace: Pace, seed: u32) -> Sitting {
  claim result.mode == mode and result.steps.is_empty()
  claim result.game == deal(seed, first, pace)
  claim result.pace() == pace

  Sitting { mode, game: deal(seed, first, pace) }
}

pub fn Sitting.of_puzzle(puzzle: Puzzle) -> Sitting {
  claim result.mode == :puzzle(puzzle) and result.steps.is_empty()
  claim result.pace() == :full

  Sitting { mode: :puzzle(puzzle), game: puzzle.game() }
}

// The same puzzle over again, or a new deal between the same climbers at the same pace.
pub fn Sitting.again(self, seed: u32) -> Sitting {
  claim result.mode == @mode and result.steps.is_empty()
  claim if @mode is not :puzzle(_) { result.game == deal(seed, result.game.mover, @pace()) }
  claim result.pace() == @pace()

  // Whoever began this game begins the next, whoever has lost.
  claim result.game.mover == if @steps.is_empty() { @game.mover } else { @steps[0].from.mover }

  if @mode is :puzzle(puzzle) { return Sitting.of_puzzle(puzzle) }
  Sitting.dealt(@mode, @opening().mover, @pace(), seed)
}

// The game's first position.
pub fn Sitting.opening(self) -> Game { position_after(0, @steps, @game) }

// The opening shows whether a game is quick, so nothing more has to be saved. A puzzle may begin
// with as many straps out, but is never a quick game.
pub fn Sitting.pace(self) -> Pace {
  is_quick = @mode is not :puzzle(_) and @opening().straps_out == Pace.quick.straps_out
  if is_quick { :quick } else { :full }
}

// Who plays which climber

// Who the page plays as. It's always Blue.
pub fn Sitting.rival(self) -> Rival? {
  match @mode {
    :versus(rival) => rival
    :friends => none
    :puzzle(_) => :ingrid
  }
}

pub fn Sitting.is_person(self, climber: Climber) -> Bool { climber == :red or @rival() is none }

// For claims: Blue is the page's, unless two friends are playing.
pub spec fn is_rivals_turn(mode: Mode, game: Game) -> Bool {
  game.mover == :blue and mode != :friends
}

// Taking a turn

// A safe shuffle that's waiting for its action. Only this file can make one.
pub type HalfTurn { pub readonly tried: Attempt }
  claim @tried.is_safe() and @tried.action is none

// A person and the rival move by separate functions, so that app.stet can say who may call which.
// Each returns none if the move isn't safe, or isn't theirs to make.
pub fn Sitting.persons_shuffle(self, direction: Direction) -> HalfTurn? {
  claim result == if is_rivals_turn(@mode, @game) { none } else { @shuffle(direction) }

  if @is_person(@game.mover) { @shuffle(direction) } else { none }
}

pub fn Sitting.rivals_shuffle(self, direction: Direction) -> HalfTurn? {
  claim result == if is_rivals_turn(@mode, @game) { @shuffle(direction) } else { none }

  if @is_person(@game.mover) { none } else { @shuffle(direction) }
}

pub fn Sitting.after_persons_turn(self, turn: Turn) -> Sitting? {
  claim result == if is_rivals_turn(@mode, @game) { none } else { @after(turn) }

  if @is_person(@game.mover) { @after(turn) } else { none }
}

// This also refuses a plan that was made for another position, or at another depth.
pub fn Sitting.after_rivals_turn(self, plan: Plan) -> Sitting? {
  claim result
    == if is_rivals_turn(@mode, @game) and @suits(plan) { @after(plan.turn) } else { none }
  claim if result is not none { rulebook.sees_ahead(@game, plan.turn, foresight(@mode)) }

  if @is_person(@game.mover) or plan.from != @game or plan.depth != @rival()?.depth { return none }
  @after(plan.turn)
}

fn Sitting.shuffle(self, direction: Direction) -> HalfTurn? {
  claim result?.tried.layout == @game.shuffled(direction)

  tried = try attempt.of_shuffle(@game, direction)
  if tried.is_safe() { HalfTurn { tried } } else { none }
}

fn Sitting.after(self, turn: Turn) -> Sitting? {
  claim (result is not none) == rulebook.is_legal(@game, turn)
  claim if result is some(next) {
    next.mode == @mode
      and next.steps == @steps + [Step { from: @game, turn }]
      and rulebook.is_outcome(@game, turn, next.game)
  }

  Sitting { ..self, game: try @game.after(turn), steps: @steps + [Step { from: @game, turn }] }
}

pub fn Sitting.last_turn(self, climber: Climber) -> Turn? {
  @steps.last_where(step => step.from.mover == climber)?.turn
}

// The rival's plan

pub fn Sitting.rivals_plan(self, seed: u32) -> Plan? {
  claim if is_rivals_turn(@mode, @game) and @game.loser() is none {
    result is some(plan) and @suits(plan)
  }

  (try @rival()).plan(@game, seed)
}

spec fn Sitting.suits(self, plan: Plan) -> Bool {
  plan.from == @game and plan.depth == foresight(@mode)
}

// How many turns ahead the page's climber should see.
spec fn foresight(mode: Mode) -> Int {
  match mode {
    :friends => 0
    :versus(:doug) => 1
    :versus(:mabel) => 3
    :versus(:ingrid) | :puzzle(_) => 5
  }
}

// Going back

// The sitting as it was when only so many turns had been taken.
pub fn Sitting.rewound(self, turns: Size) -> Sitting {
  require turns <= @steps.size
  claim result.mode == @mode and result.steps == @steps[..turns]
  claim result.game == if turns == @steps.size { @game } else { @steps[turns].from }

  Sitting { ..self, game: position_after(turns, @steps, @game), steps: @steps[..turns] }
}

// The sitting to play on from, without the turn at this index or any later one. Returns none unless
// a person took that turn.
pub fn Sitting.resumed(self, at: Size) -> Sitting? {
  claim (result is not none) == (at < @steps.size and not is_rivals_turn(@mode, @steps[at].from))
  claim if result is some(earlier) { earlier == @rewound(at) }

  step = try @steps.get(at)
  if @is_person(step.from.mover) { @rewound(at) } else { none }
}

// Goes back to before the last turn that a person took, if there was one.
pub fn Sitting.undone(self) -> Sitting? {
  claim (result is none) == every step in @steps { is_rivals_turn(@mode, step.from) }
  claim if result is some(earlier) {
    kept = earlier.steps.size
    kept < @steps.size
      and earlier.steps == @steps[..kept]
      and earlier.game == @steps[kept].from
      and earlier.mode == @mode
  }

  // It takes back just one turn of a person's, and leaves it to them to choose again.
  claim if result is some(earlier) {
    not is_rivals_turn(@mode, earlier.game)
      and every at in earlier.steps.size + 1..@steps.size { is_rivals_turn(@mode, @steps[at].from) }
  }

  at = try @steps.find_last_where(step => @is_person(step.from.mover))
  @rewound(at)
}

// Proofs about several of those together

// A game keeps its pace through any turn, Undo or Play on from here. So a full game doesn't turn
// quick when its twelfth strap goes out.
pub proof fn the_pace_never_changes(played: Sitting, turn: Turn, at: Size) {
  claim if played.after(turn) is some(next) { next.pace() == played.pace() }
  claim if played.undone() is some(earlier) { earlier.pace() == played.pace() }
  claim if played.resumed(at) is some(earlier) { earlier.pace() == played.pace() }
}

// Rewinding to a turn gives back the very sitting that it was taken in, and no later turn changes
// that.
pub proof fn rewinding_restores(before: Sitting, turn: Turn, earlier: Size) {
  claim if before.after(turn) is some(next) {
    next.rewound(before.steps.size) == before
      and if earlier <= before.steps.size { next.rewound(earlier) == before.rewound(earlier) }
  }
}

// Undo gives back the very sitting that a person took their turn in, with or without a reply.
pub proof fn undo_restores(before: Sitting, turn: Turn, reply: Turn) {
  claim if not is_rivals_turn(before.mode, before.game) and before.after(turn) is some(next) {
    next.undone() == before
      and if before.mode != :friends and next.after(reply) is some(answered) {
        answered.undone() == before
      }
  }
}
