// One breakfast from its start: who's playing, the position now, and the turns that led to it.
import json { Json }
import ./cargo { Climber }
import ./game { Game }
import ./puzzles { Puzzle }
import ./rivals { Rival }
import ./turn { Turn }

pub type Mode = versus(Rival) | friends | puzzle(Puzzle)
Mode is Json

pub data Step is Json { from: Game, turn: Turn }
pub data Sitting is Json { mode: Mode, game: Game, steps: List<Step> = [] }

// Who the page plays as. It's always Blue.
pub fn Sitting.rival(self) -> Rival? {
  match @mode {
    :versus(rival) => rival
    :friends => none
    :puzzle(_) => :ingrid
  }
}

pub fn Sitting.is_person(self, climber: Climber) -> Bool { climber == :red or @rival() is none }

// Returns none if the turn isn't safe.
pub fn Sitting.after(self, turn: Turn) -> Sitting? {
  Sitting { ..self, game: try @game.after(turn), steps: @steps + [Step { from: @game, turn }] }
}

// Goes back to before the last turn that a person took, if there was one.
pub fn Sitting.undone(self) -> Sitting? {
  at = try @steps.find_last_where(step => @is_person(step.from.mover))
  Sitting { ..self, game: @steps[at].from, steps: @steps[..at] }
}

pub fn Sitting.opening(self) -> Game { @steps.first()?.from else @game }

pub fn Sitting.last_turn(self, climber: Climber) -> Turn? {
  @steps.last_where(step => step.from.mover == climber)?.turn
}

// How many of a puzzle's turns Red has yet to take. The game goes on when they've run out.
pub fn Sitting.turns_left(self, puzzle: Puzzle) -> Int {
  puzzle.turns - @steps.count(step => step.from.mover == :red)
}

// Whether the rival has been beaten, or the puzzle solved.
pub fn Sitting.is_conquered(self) -> Bool {
  if @game.loser() != :blue { return false }

  match @mode {
    :versus(_) => true
    :friends => false
    :puzzle(puzzle) => @turns_left(puzzle) >= 0
  }
}
