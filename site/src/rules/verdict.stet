// Who had a win in sight, and whether a turn threw something away.
import ./game { Game }
import ./rulebook { begins_win_in, has_win_in, has_win_in_sight }
import ./search { can_strand }
import ./turn { Turn }

// How many turns a win takes, counting only the winner's.
pub const longest_win = 3
pub type WinLength = Int where 1 <= it <= longest_win

// What there is to say about the turn that was `played` from a position. Only this file can make
// one.
pub type Verdict {
  pub readonly from: Game,
  pub readonly played: Turn,
  pub readonly win: WinLength?,
  pub readonly is_missed_win: Bool,
  pub readonly is_slip: Bool,
  pub readonly better: Turn?,
}
  claim every length in 1..=3 { (@win == length) == has_win_in(@from, length) }
  claim @is_missed_win == rulebook.is_missed_win(@from, @played)
  claim @is_slip == rulebook.is_slip(@from, @played)
  claim (@better is not none) == (@is_missed_win or @is_slip)
  claim if @better is some(turn) {
    if @win is some(length) {
      begins_win_in(@from, turn, length)
    } else {
      rulebook.gives_nothing_away(@from, turn)
    }
  }

// Nothing here is left to chance, so a turn is always offered the same better one.
pub fn judge(from: Game, played: Turn) -> Verdict {
  require from.after(played) is not none
  claim result.from == from and result.played == played

  win = quickest_win(from)
  is_missed_win = win is some(length) and not begins_win(from, played, length)
  escape = if gives_nothing_away(from, played) {
    none
  } else {
    from.safe_turns().first_where(turn => gives_nothing_away(from, turn))
  }

  proof if win is some(length) { a_win_gives_nothing_away(from, played, length) }
  better = if is_missed_win and win is some(length) { winning_turn(from, length) } else { escape }

  Verdict { from, played, win, is_missed_win, is_slip: escape is not none, better }
}

fn quickest_win(game: Game) -> WinLength? {
  claim every length in 1..=3 { (result == length) == has_win_in(game, length) }

  for length in 1..=longest_win {
    if can_strand(game, 2 * length - 1) { return length }
  }

  none
}

fn winning_turn(game: Game, length: WinLength) -> Turn? {
  claim (result is not none) == rulebook.wins_within(game, 2 * length - 1)
  claim if result is some(turn) { begins_win_in(game, turn, length) }

  game.safe_turns().first_where(turn => begins_win(game, turn, length))
}

// The quickest win that this turn begins, if it begins one.
pub fn win_begun(game: Game, turn: Turn) -> WinLength? {
  claim if result is some(length) { begins_win_in(game, turn, length) }
  claim every length in 1..=3 {
    if begins_win_in(game, turn, length) { result is some(quickest) and quickest <= length }
  }

  for length in 1..=longest_win {
    if begins_win(game, turn, length) { return length }
  }

  none
}

fn begins_win(game: Game, turn: Turn, length: WinLength) -> Bool {
  claim result == begins_win_in(game, turn, length)

  next = game.after(turn) else return false
  next.safe_turns().all(
    reply => length > 1 and next.after(reply) is some(later) and can_strand(later, 2 * length - 3)
  )
}

// Whether this turn is safe, and leaves the other climber no win in sight.
fn gives_nothing_away(game: Game, turn: Turn) -> Bool {
  claim result == rulebook.gives_nothing_away(game, turn)

  game.after(turn) is some(next) and quickest_win(next) is none
}

// So a slip from a won position is a missed win too, and the turn that wins mends both.
proof fn a_win_gives_nothing_away(game: Game, turn: Turn, length: WinLength) {
  claim if begins_win_in(game, turn, length) { rulebook.gives_nothing_away(game, turn) }

  if game.after(turn) is some(next) {
    // The other climber has no win in 1, in 2 or in 3.
    nobody_both_wins_and_loses(next, 1, 2 * length - 2)
    nobody_both_wins_and_loses(next, 3, 2 * length - 2)
    nobody_both_wins_and_loses(next, 5, 2 * length - 2)
  }
}

proof fn nobody_both_wins_and_loses(game: Game, to_win: Int, to_lose: Int) {
  claim not (rulebook.wins_within(game, to_win) and rulebook.loses_within(game, to_lose))
  decreases to_win + to_lose

  if to_win > 0 and to_lose > 0 {
    prove every turn: Turn {
      if game.after(turn) is some(next) {
        not (rulebook.wins_within(next, to_lose - 1) and rulebook.loses_within(next, to_win - 1))
      }
    } by {
      if game.after(turn) is some(next) {
        nobody_both_wins_and_loses(next, to_lose - 1, to_win - 1)
      }
    }
  }
}

// Advice does no harm: it's safe, it isn't what was played, and it hands the other climber no win.
pub proof fn a_better_turn_is_better(found: Verdict) {
  claim if found.better is some(turn) {
    rulebook.is_legal(found.from, turn)
      and turn != found.played
      and rulebook.gives_nothing_away(found.from, turn)
      and not rulebook.is_missed_win(found.from, turn)
  }
}

// Nobody is blamed for the turn that won the game.
pub proof fn a_stranding_turn_is_never_marked(found: Verdict) {
  claim if found.from.after(found.played) is some(next) and next.loser() is not none {
    found.win == 1 and not found.is_missed_win and not found.is_slip
  }
}
