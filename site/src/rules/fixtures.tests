import json
import random
import ./deal { deal }
import ./diagram
import ./game { Game }
import ./layout { Layout }
import ./sitting { Mode, Step }
import ./turn { Turn }

pub fn drawn(rows: Str, red_ate: Str = "") -> Layout {
  diagram.parse(rows, red_ate: red_ate) else panic("a bad diagram")
}

pub fn red_to_move(rows: Str, straps_out: Size, red_ate: Str = "") -> Game {
  Game.from(drawn(rows, red_ate: red_ate), :red, straps_out: straps_out)
    else panic("an unsafe position")
}

// Every position of one game, in which both climbers play at random.
pub fn random_game(seed: u32) -> List<Game> {
  var rng = random.new(seed), game = deal(seed, :red), positions = List<Game>()
  loop {
    positions.push(game)
    turn = rng.choice(game.safe_turns()) else return positions
    game = played(game, turn)
  }
}

pub fn played(game: Game, turn: Turn) -> Game { game.after(turn) else panic("an unsafe turn") }

// A sitting as it would be saved, whether or not it could have been played.
pub fn as_saved(mode: Mode, game: Game, steps: List<Step> = []) -> Text {
  "\{\"mode\":{json.encode(mode)},\"game\":{json.encode(game)},\"steps\":{json.encode(steps)}\}"
}
