import ./fixtures { blameless_loss, blunders, played, random_sitting }
import ./sitting { Sitting }

fn verdicts(finished: Sitting) -> List<Verdict> {
  finished.steps.map(step => judge(step.from, step.turn))
}

test "a game of blunders has missed wins, slips and turns that are both" {
  found = verdicts(blunders())
  expect found.map(it => it.win else 0) == [3, 0, 1, 0, 0, 1, 3, 1]
  expect found.map(it => it.is_missed_win) == [true, false, true, false, false, true, true, false]
  expect found.map(it => it.is_slip) == [false, false, false, false, true, true, true, false]
  expect found.filter_map(it => it.better) == [
    Turn { shuffle: :left, action: :slide(:loaf, :drop) },
    Turn { shuffle: :wall, action: :slide(:skillet, :right) },
    Turn { shuffle: :drop, action: :slide(:doughnut, :wall) },
    Turn { shuffle: :left, action: :slide(:cheese, :wall) },
    Turn { shuffle: :left, action: :slide(:doughnut, :right) },
  ]
}

test "a turn isn't a slip if every other would have lost too" {
  found = verdicts(blameless_loss())
  expect found.map(it => it.win else 0) == [0, 0, 0, 3, 0, 1]
  expect found.all(it => not it.is_missed_win and not it.is_slip and it.better is none)
}

// A plain model of README.md's rules 11 and 16, which counts a climber's own turns and uses no
// search.
fn plainly_begins_win(game: Game, turn: Turn, length: Int) -> Bool {
  next = played(game, turn)
  next.safe_turns().all(reply => can_plainly_win(played(next, reply), length - 1))
}

fn can_plainly_win(game: Game, length: Int) -> Bool {
  length > 0 and game.safe_turns().any(turn => plainly_begins_win(game, turn, length))
}

test "the verdicts on a random game are those of a plain model" {
  set_time_limit(120s)
  for found in verdicts(random_sitting(u32(each(0..12)))) {
    (from, taken) = (found.from, found.played)
    win = [1, 2, 3].first_where(length => can_plainly_win(from, length))
    expect (found.win else 0) == (win else 0)
    expect found.is_missed_win
      == (win is some(length) and not plainly_begins_win(from, taken, length))
    expect found.is_slip
      == (can_plainly_win(played(from, taken), 3)
        and from.safe_turns().any(turn => not can_plainly_win(played(from, turn), 3)))
    expect (found.better is not none) == (found.is_missed_win or found.is_slip)

    better = found.better else continue
    expect not can_plainly_win(played(from, better), 3)
    if win is some(length) { expect plainly_begins_win(from, better, length) }
  }
}

test "a slower win is a missed one" {
  set_time_limit(120s)
  var slower_wins = 0
  for seed in 0..12 {
    last = random_sitting(u32(seed)).steps.last() else panic("a deal has turns")
    for turn in last.from.safe_turns() {
      if plainly_begins_win(last.from, turn, 1) or not plainly_begins_win(last.from, turn, 2) {
        continue
      }

      slower_wins += 1
      found = judge(last.from, turn)
      expect found.win == 1 and found.is_missed_win and not found.is_slip
    }
  }

  expect slower_wins > 0
}
