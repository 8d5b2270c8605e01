import json
import random
import ./deal { deal }
import ./diagram
import ./game { Game }
import ./layout { Layout }
import ./puzzles { Puzzle }
import ./sitting { Mode, Sitting, Step }
import ./turn { Turn }

pub fn from_diagram(rows: Str, red_ate: Str = "") -> Layout {
  diagram.parse(rows, red_ate: red_ate) else panic("a bad diagram")
}

pub fn red_to_move(rows: Str, straps_out: Size, red_ate: Str = "") -> Game {
  Game.from(from_diagram(rows, red_ate: red_ate), :red, straps_out: straps_out)
    else panic("an unsafe position")
}

// Every position of one game, in which both climbers play at random.
pub fn random_game(seed: u32) -> List<Game> {
  var rng = random.new(seed), game = deal(seed, :red, :full), positions = List<Game>()
  loop {
    positions.push(game)
    turn = rng.choice(game.safe_turns()) else return positions
    game = played(game, turn)
  }
}

pub fn played(game: Game, turn: Turn) -> Game { game.after(turn) else panic("an unsafe turn") }

// A sitting as it would be saved, whether or not it could have been played.
pub fn as_saved(mode: Mode, game: Game, steps: List<Step> = []) -> Text {
  "\{\"mode\":{json.encode(mode)},\"game\":{json.encode(game)},\"steps\":{json.encode(steps)}\}"
}

pub fn played_out(mode: Mode, opening: Game, turns: [Turn]) -> Sitting {
  var game = opening, steps = List<Step>()
  for turn in turns {
    steps.push(Step { from: game, turn })
    game = played(game, turn)
  }

  json.try_decode<Sitting>(as_saved(mode, game, steps: steps)) else panic("it should load")
}

// A whole game between friends, who both play at random.
pub fn random_sitting(seed: u32) -> Sitting {
  positions = random_game(seed)
  turns = List.filled_by(positions.size - 1, at => turn_between(positions[at], positions[at + 1]))
  played_out(:friends, positions[0], turns)
}

fn turn_between(from: Game, to: Game) -> Turn {
  from.safe_turns().first_where(turn => from.after(turn) == to) else panic("no turn leads there")
}

// This solves "One more bite".
pub const winning_bite = Turn { shuffle: :left, action: :eat(:pancakes) }

// This uses up that puzzle's one turn, and doesn't win.
pub const wasted_turn = Turn { shuffle: :left, action: :slide(:pancakes, :left) }

// Red wins that puzzle's game, but a turn too late.
pub const late_win = [
  wasted_turn,
  Turn { shuffle: :left, action: :eat(:banana) },
  Turn { shuffle: :drop, action: :eat(:pancakes) },
]

// "One more bite" with the climbers swapped, so that the winning bite is Blue's.
pub fn blue_to_bite() -> Game {
  Game.from(
    from_diagram("...keud sl..... .....Bm ..b.p.. ..R....", red_ate: "c"),
    :blue,
    straps_out: 13,
  ) else panic("an unsafe position")
}

// From the opening of "Daily bread", this lets Blue win at once.
pub const losing_turn = Turn { shuffle: :right, action: :slide(:loaf, :drop) }

// Two friends play from the position of "Daily bread". Both blunder, and Blue wins.
pub fn blunders() -> Sitting {
  played_out(:friends, Puzzle.daily_bread.game(), [
    Turn { shuffle: :left, action: :slide(:saucepan, :left) },
    Turn { shuffle: :left, action: :slide(:cheese, :wall) },
    Turn { shuffle: :right, action: :eat(:loaf) },
    Turn { shuffle: :wall, action: :slide(:cheese, :left) },
    Turn { shuffle: :right, action: :slide(:doughnut, :left) },
    Turn { shuffle: :right, action: :slide(:skillet, :left) },
    Turn { shuffle: :drop, action: :eat(:doughnut) },
    Turn { shuffle: :left, action: :slide(:skillet, :right) },
  ])
}

// Red loses to Mabel, though no turn is a slip or a missed win.
pub fn blameless_loss() -> Sitting {
  played_out(:versus(:mabel), red_to_move("..k.e.. l.u.c.. .R.m.Bb ....p.. d.....s", 12), [
    Turn { shuffle: :left, action: :slide(:loaf, :right) },
    Turn { shuffle: :left, action: :slide(:pancakes, :right) },
    Turn { shuffle: :right, action: :slide(:saucepan, :drop) },
    Turn { shuffle: :drop, action: :slide(:pancakes, :right) },
    Turn { shuffle: :left, action: :slide(:loaf, :right) },
    Turn { shuffle: :right, action: :slide(:banana, :left) },
  ])
}
