// Says whose turn it is, and what to do next.
import icons { Icon }
import ../choosing
import ../current
import ../hint
import ../play
import ../rules/cargo { Climber }
import ../rules/hints { Hint }
import ../rules/standing
import ../words

live mover = words.name(current.sitting, current.game.mover)
live stage = standing.of(current.sitting)

fn is_you(climber: Climber) -> Bool { climber == :red and current.sitting.rival() is not none }

fn headline() -> Text {
  if not current.is_over and not is_you(current.game.mover) { return "{@mover}'s turn" }

  match @stage {
    :game_on => "Your turn, in red"
    :game_over(winner) => if is_you(winner) { "Breakfast is yours!" } else { win_for(winner) }
    :puzzle_on(puzzle, left) => "{puzzle.title}: win in {left.with_noun("turn", "turns")}"
    :out_of_turns => "She got away. Play on?"
    :solved(_) => "Solved!"
    :won_late => "A win, but there's a quicker one"
    :puzzle_lost => win_for(:blue)
  }
}

fn win_for(winner: Climber) -> Text { "{words.name(current.sitting, winner)} wins breakfast" }

fn advice() -> Text {
  if choosing.refused is some(tried) {
    return "Whoa! That would put the balance {words.overshoot(tried)}."
  }

  if current.is_over { return "{@mover} can't safely reach anything." }
  if not current.can_choose { return "Looking for a way to leave you stranded…" }
  if hint.given is some(Hint { turn, win })
      and (choosing.shuffled?.shuffle else turn.shuffle) == turn.shuffle {
    promise = if win is none { "" } else { ", for {words.prospect(win)}" }
    return "Hint: shuffle {turn.shuffle.words}. {words.command(turn.action)}{promise}."
  }

  if choosing.shuffled is none {
    return "Shuffle one square. Keep the balance point in the safe patch."
  }

  if choosing.reachable.is_empty() { return "Nothing is in reach from here. Shuffle back." }
  if choosing.actions.all(tried => not tried.is_safe()) {
    return "Nothing can be done safely from here. Shuffle back."
  }

  thing = choosing.held else return "Now pick something in reach, to eat or to slide."
  if choosing.choices.all(tried => not tried.is_safe()) {
    return "There's nothing safe to do with the {thing.name}. Pick something else."
  }

  if thing.is_food {
    "Eat the {thing.name}, or pick a way to slide."
  } else {
    "Slide the {thing.name} one square."
  }
}

pub view Prompt() {
  live featured = current.loser?.other() else current.game.mover

  <section
    class="prompt panel {@featured.name}"
    class.going-on={not current.is_over}
    class.finished={current.is_over}
  >
    <div role="status">
      <h2>{headline()}</h2>
      <p class.refusal={choosing.refused is not none}>{advice()}</p>
    </div>
    <Onward/>
    if current.is_over {
      <button on.click={play.start_looking_back()}><Icon name={icons.history}/>"Look back"</button>
    } else {
      <button
        class="ghost"
        aria-label="Hint"
        aria-busy={hint.ask.running}
        disabled={not current.can_choose}
        on.click={hint.ask()}
      >
        <Icon name={icons.lightbulb}/><span class="wide-only">"Hint"</span>
      </button>
    }
    // Undo comes last, so that no other button can take its place as the row changes (rule 20).
    <button class="ghost" aria-label="Undo" disabled={not play.can_undo} on.click={play.undo()}>
      <Icon name={icons.undo_2}/><span class="wide-only">"Undo"</span>
    </button>
  </section>
}

// The button that leads on from a finished game, or from a puzzle whose turns have run out.
view Onward() {
  match @stage {
    :game_on | :puzzle_on(_, _) => {}
    :game_over(_) => <button class="primary" on.click={play.play_again()}>"Play again"</button>
    :out_of_turns | :won_late | :puzzle_lost => {
      <button class="primary" on.click={play.play_again()}>"Try again"</button>
    }
    :solved(puzzle) => if puzzle.next() is some(next) {
      <button class="primary" on.click={play.start_puzzle(next)}>"Next puzzle"</button>
    } else {
      <button class="primary" on.click={play.start_game(:versus(:ingrid), :red, :full)}>
        "Play Ingrid"
      </button>
    }
  }
}
