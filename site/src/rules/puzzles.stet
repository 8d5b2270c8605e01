// Positions from real games in which Red can strand Blue in so many turns, and has just one way to
// begin.
import json { Json }
import ./diagram
import ./game { Game }

pub table Puzzle  | title: Str        | turns: Int | straps_out: Size | red_ate: Str {
  first_light     | "First light"     | 1          | 10               | ""
  one_more_bite   | "One more bite"   | 1          | 13               | ""
  pass_the_kettle | "Pass the kettle" | 1          | 16               | "e"
  frying_pan      | "Out of the pan"  | 2          | 12               | "p"
  last_straw      | "The last straw"  | 2          | 16               | ""
  hard_cheese     | "Hard cheese"     | 2          | 10               | "p"
  daily_bread     | "Daily bread"     | 3          | 10               | ""
  on_eggshells    | "On eggshells"    | 3          | 13               | ""
  boiling_point   | "Boiling point"   | 3          | 17               | ""
}

Puzzle is Json

table rows(puzzle: Puzzle) -> Str {
  :first_light     => ".k...pe ...R... ....... uc..lB. ...s..."
  :one_more_bite   => "...keud sl..... .....Rm ..b.p.. ..B...."
  :pass_the_kettle => "...pb.. ....B.. .k..... R.....s l....uc"
  :frying_pan      => ".....B. .....b. lR..e.c ..us.m. .k....."
  :last_straw      => ".l..u.p e.R..b. ....... s...B.d ..c..k."
  :hard_cheese     => "...u... .....Be .dR.... ks.lc.. .b....."
  :daily_bread     => "......e ...Bs.. .c...l. k....R. ..p.u.d"
  :on_eggshells    => ".s...c. ..R...k ..e..l. .m...B. up...d."
  :boiling_point   => ".l...m. ..k.... eR...c. .p...Bs .u..b.."
}

// The build sets these out, so a mistake in a diagram can't reach the page.
const positions: List<Game> = Puzzle.all.map(set_out)

pub fn Puzzle.game(self) -> Game { positions[Int(self)] }

fn set_out(puzzle: Puzzle) -> Game {
  layout =
    diagram.parse(rows(puzzle), red_ate: puzzle.red_ate) else panic("a puzzle is badly drawn")
  Game.from(layout, :red, straps_out: puzzle.straps_out) else panic("a puzzle is off balance")
}

pub fn Puzzle.next(self) -> Puzzle? { Puzzle.all.get(Int(self) + 1) }
