// A position in the game, and the turns that are safe from it.
import json { Json }
import ./cargo { Climber, Thing }
import ./grid { Direction }
import ./layout { Layout }
import ./patch { Patch }
import ./rule_of_thumb
import ./rulebook
import ./turn { Turn, after_action, after_shuffle, available_actions }

// By then the patch is a single point, so any shuffle leaves it.
pub const longest_game = 30

// There are four shuffles, ten things, and five actions on each.
pub const most_choices = 200

// A strap is let out at the end of each turn. Other files can't write these fields, so every game
// that the page holds keeps these claims.
pub type Game {
  pub readonly layout: Layout,
  pub readonly mover: Climber,
  pub readonly straps_out: Size,
}
  claim patch.after_straps(@straps_out).holds(@layout.balance())
  claim @layout.is_uncrowded()
  claim @layout.is_only_food_eaten()
  claim @straps_out <= longest_game

pub Game is Json

// Returns none for a position that breaks the rules.
pub fn Game.from(layout: Layout, mover: Climber, straps_out: Size = 0) -> Game? {
  if straps_out > longest_game { return none }
  if not layout.is_uncrowded() or not layout.is_only_food_eaten() { return none }
  if not patch.after_straps(straps_out).holds(layout.balance()) { return none }
  Game { layout, mover, straps_out }
}

pub fn Game.patch(self) -> Patch { patch.after_straps(@straps_out) }

// What will be left of the patch once this turn's strap is out. The turn has to end inside it.
pub fn Game.next_patch(self) -> Patch { patch.after_straps(@straps_out + 1) }

// Returns none if the shuffle can't be made, or isn't safe.
pub fn Game.shuffled(self, direction: Direction) -> Layout? {
  claim if @straps_out == longest_game { result is none }

  midway = try after_shuffle(@layout, @mover, direction)
  proof rule_of_thumb.shuffle_moves_the_point(@layout, midway, @mover, direction)
  prove @layout.weight(@mover) > 0
  if @patch().holds(midway.balance()) { midway } else { none }
}

// Returns none if the turn can't be taken, or isn't safe.
pub fn Game.after(self, turn: Turn) -> Game? {
  claim (result is not none) == rulebook.is_legal(self, turn)
  claim if result is some(next) { rulebook.is_outcome(self, turn, next) }

  ending = try after_action(try @shuffled(turn.shuffle), @mover, turn.action)
  if not @next_patch().holds(ending.balance()) { return none }
  Game { layout: ending, mover: @mover.other(), straps_out: @straps_out + 1 }
}

pub fn Game.safe_turns(self) -> List<Turn> {
  claim every turn: Turn { result.has(turn) == rulebook.is_legal(self, turn) }
  claim result.all_distinct(turn => turn)
  claim result.size <= most_choices

  @safe_turns_by(:left) + @safe_turns_by(:right) + @safe_turns_by(:wall) + @safe_turns_by(:drop)
}

// The safe turns that begin with this shuffle.
pub fn Game.safe_turns_by(self, shuffle: Direction) -> List<Turn> {
  claim every turn: Turn {
    result.has(turn) == (turn.shuffle == shuffle and rulebook.is_legal(self, turn))
  }

  claim result.all_distinct(turn => turn)
  claim result.size <= most_choices / 4

  midway = @shuffled(shuffle) else return []
  goal = @next_patch()
  actions = available_actions(midway, @mover).filter(
    action => after_action(midway, @mover, action) is some(ending) and goal.holds(ending.balance())
  )

  // The proof is much quicker with this step.
  prove every turn: Turn {
    if turn.shuffle == shuffle { actions.has(turn.action) == rulebook.is_legal(self, turn) }
  }

  actions.map(action => Turn { shuffle, action })
}

// Returns none while the game goes on.
pub fn Game.loser(self) -> Climber? {
  // Nobody is told that they've lost while they have a safe turn, or is left waiting without one.
  claim (result is none) == any turn: Turn { rulebook.is_legal(self, turn) }
  claim result is none or result == @mover

  if @safe_turns().is_empty() { @mover } else { none }
}

// The platform never tips.
pub proof fn every_position_is_safe(game: Game) {
  claim rulebook.is_safe(game.layout, game.straps_out)
}

// Nobody sits on a thing or on the other climber, and nothing lies on anything else.
pub proof fn nothing_is_sat_on(game: Game, thing: Thing, other: Thing) {
  spec place = game.layout.place(thing)
  claim game.layout.red != game.layout.blue
  claim place != :lying(game.layout.red) and place != :lying(game.layout.blue)
  claim if thing != other and place is :lying(_) { place != game.layout.place(other) }
}

pub proof fn cookware_is_never_eaten(game: Game, thing: Thing) {
  claim if thing is :kettle | :skillet | :saucepan { game.layout.place(thing) is :lying(_) }
}
