import ./diagram
import ./game { Game }
import ./layout { Layout }

pub fn drawn(rows: Str, red_ate: Str = "") -> Layout {
  diagram.parse(rows, red_ate: red_ate) else panic("a bad diagram")
}

pub fn red_to_move(rows: Str, straps_out: Size, red_ate: Str = "") -> Game {
  Game.from(drawn(rows, red_ate: red_ate), :red, straps_out: straps_out)
    else panic("an unsafe position")
}
