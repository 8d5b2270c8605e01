import ./fixtures { as_saved, blameless_loss, late_win, played, winning_bite }

fn load(mode: Mode, game: Game, steps: List<Step> = []) -> Sitting? {
  json.try_decode<Sitting>(as_saved(mode, game, steps: steps))
}

// Plays these turns from the position of "One more bite".
fn after_each(mode: Mode, turns: [Turn]) -> Sitting {
  var current = load(mode, Puzzle.one_more_bite.game()) else panic("it should load")
  for turn in turns { current = current.after(turn) else panic("it's safe") }

  current
}

test "a saved sitting loads only if its steps lead by legal turns to its position" {
  opening = Puzzle.one_more_bite.game()
  (step, ending) = (Step { from: opening, turn: winning_bite }, played(opening, winning_bite))
  expect load(:friends, ending, steps: [step]) is not none
  expect load(:friends, opening, steps: [step]) is none
  expect load(:friends, ending, steps: [step, step]) is none

  illegal = Step { ..step, turn: Turn { ..winning_bite, action: :eat(:kettle) } }
  expect load(:friends, ending, steps: [illegal]) is none
}

test "a saved puzzle loads only if it began from that puzzle's position" {
  opening = Puzzle.one_more_bite.game()
  (step, ending) = (Step { from: opening, turn: winning_bite }, played(opening, winning_bite))
  expect load(:puzzle(:one_more_bite), ending, steps: [step]) is not none
  expect load(:puzzle(:boiling_point), ending, steps: [step]) is none
  expect load(:puzzle(:one_more_bite), ending) is none
}

test "rewinding gives the sitting that each turn was taken in" {
  (mode, turns) = (each(Mode.friends, :puzzle(:one_more_bite)), each(0..=3))
  expect after_each(mode, late_win).rewound(turns) == after_each(mode, late_win[..turns])
}

test "a game can be resumed only before a person's turn" {
  expect [0, 1, 2, 3, 4, 5, 6].filter(at => blameless_loss().resumed(at) is not none) == [0, 2, 4]
  expect after_each(:friends, late_win).resumed(1) == after_each(:friends, late_win[..1])
}

test "a game keeps its pace at every turn, through a save and into the next deal" {
  (pace, straps_out) = each((Pace.full, 0), (Pace.quick, 12))
  var current = Sitting.dealt(each(Mode.friends, :versus(:doug)), each(Climber.red, :blue), pace, 0)
  loop {
    expect current.pace() == pace
    expect json.decode<Sitting>(json.encode(current)).pace() == pace
    expect current.again(1).game.straps_out == straps_out
    turn = current.game.safe_turns().last() else break
    current = current.after(turn) else panic("it's safe")
  }

  expect current.game.straps_out > 12
}

test "no puzzle is quick, even one that begins with twelve straps out" {
  expect Puzzle.frying_pan.game().straps_out == 12
  for puzzle in Puzzle.all {
    started = Sitting.of_puzzle(puzzle)
    expect started.game == puzzle.game() and started.pace() == :full
  }
}
