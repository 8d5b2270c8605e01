// Everything that a climber could try, safe or not, for the page to offer and explain.
import ./game { Game }
import ./grid { Direction }
import ./layout { Layout }
import ./patch { Patch }
import ./rulebook
import ./turn { Action, Turn, after_action, after_shuffle, available_actions }

// A shuffle, with or without an action after it. `layout` is what it would leave, and `patch` is
// what that has to balance in.
pub data Attempt { shuffle: Direction, action: Action?, layout: Layout, patch: Patch }

pub fn Attempt.is_safe(self) -> Bool { @patch.holds(@layout.balance()) }

// The way that its last part goes, or none if that's eating.
pub fn Attempt.direction(self) -> Direction? {
  match @action {
    none => @shuffle
    some(:slide(_, direction)) => direction
    some(:eat(_)) => none
  }
}

// The edge that it would tip over, and by how many notches.
pub fn Attempt.overshoot(self) -> (Direction, Int) {
  claim (result.1 > 0) == not @is_safe()
  claim result.1 == -@patch.room(@layout.balance(), result.0)
  claim every other: Direction { -@patch.room(@layout.balance(), other) <= result.1 }

  point = @layout.balance()
  edge = @patch.tightest_edge(point)
  (edge, -@patch.room(point, edge))
}

// Returns none if there's no room for the shuffle.
pub fn of_shuffle(game: Game, shuffle: Direction) -> Attempt? {
  claim (result is some(tried) and tried.is_safe()) == (game.shuffled(shuffle) is not none)
  claim every tried: Attempt { (result == tried) == is_shuffle_try(game, shuffle, tried) }

  layout = try after_shuffle(game.layout, game.mover, shuffle)
  Attempt { shuffle, action: none, layout, patch: game.patch() }
}

// Returns none if the turn couldn't be taken even on solid ground.
pub fn of_turn(game: Game, turn: Turn) -> Attempt? {
  claim rulebook.is_legal(game, turn)
    == (game.shuffled(turn.shuffle) is not none and result is some(tried) and tried.is_safe())
  claim every tried: Attempt {
    (result == tried) == (tried.action == turn.action and is_action_try(game, turn.shuffle, tried))
  }

  midway = try after_shuffle(game.layout, game.mover, turn.shuffle)
  layout = try after_action(midway, game.mover, turn.action)
  Attempt { shuffle: turn.shuffle, action: turn.action, layout, patch: game.next_patch() }
}

pub fn shuffles(game: Game) -> List<Attempt> {
  claim every tried: Attempt {
    result.has(tried) == is_shuffle_try(game, tried.shuffle, tried)
  }

  Direction.all.filter_map(direction => of_shuffle(game, direction))
}

// The actions that are available once this shuffle has been made.
pub fn actions_after(game: Game, shuffled: Attempt) -> List<Attempt> {
  claim if is_shuffle_try(game, shuffled.shuffle, shuffled) {
    every tried: Attempt {
      result.has(tried) == is_action_try(game, shuffled.shuffle, tried)
    }
  }

  available_actions(shuffled.layout, game.mover)
    .filter_map(action => of_turn(game, Turn { shuffle: shuffled.shuffle, action }))
}

// `tried` is this shuffle by itself, held to the patch as it is now.
pub spec fn is_shuffle_try(game: Game, shuffle: Direction, tried: Attempt) -> Bool {
  tried.shuffle == shuffle
    and tried.action is none
    and after_shuffle(game.layout, game.mover, shuffle) == tried.layout
    and tried.patch == patch.after_straps(game.straps_out)
}

// `tried` is this shuffle and an action that can follow it, held to what the next strap leaves.
pub spec fn is_action_try(game: Game, shuffle: Direction, tried: Attempt) -> Bool {
  tried.shuffle == shuffle
    and tried.action is some(action)
    and after_shuffle(game.layout, game.mover, shuffle) is some(midway)
    and after_action(midway, game.mover, action) == tried.layout
    and tried.patch == patch.after_straps(game.straps_out + 1)
}
