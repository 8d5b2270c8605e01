// Says whose turn it is, and what to do next.
import icons { Icon }
import ../play
import ../rules/cargo { Climber }
import ../words

live mover = words.name(play.current, play.game.mover)

fn is_you(climber: Climber) -> Bool { climber == :red and play.current.rival() is not none }

fn headline() -> Text {
  if play.loser?.other() is some(winner) {
    return if is_you(winner) {
      "Breakfast is yours!"
    } else {
      "{words.name(play.current, winner)} wins breakfast"
    }
  }

  if is_you(play.game.mover) { "Your turn, in red" } else { "{@mover}'s turn" }
}

fn advice() -> Text {
  if play.refused is some(tried) {
    return "Whoa! That would put the balance {words.overshoot(tried)}."
  }

  if play.loser is not none { return "{@mover} can't safely reach anything." }
  if not play.can_choose { return "Looking for a way to leave you stranded…" }
  if play.shuffled is none {
    return "Shuffle one square. Keep the balance point on the green."
  }

  if play.reachable.is_empty() { return "Nothing is in reach from here. Shuffle back." }
  if play.actions.all(tried => not tried.is_safe()) {
    return "Nothing can be done safely from here. Shuffle back."
  }

  thing = play.held else return "Now pick something in reach, to eat or to slide."
  if play.choices.all(tried => not tried.is_safe()) {
    return "There's nothing safe to do with the {thing.name}. Pick something else."
  }

  if thing.is_food {
    "Eat the {thing.name}, or pick a way to slide."
  } else {
    "Slide the {thing.name} one square."
  }
}

pub view Prompt() {
  live featured = play.loser?.other() else play.game.mover

  <section class="prompt panel {@featured.name}">
    <div role="status">
      <h2>{headline()}</h2>
      <p class.refusal={play.refused is not none}>{advice()}</p>
    </div>
    <button class="ghost" aria-label="Undo" disabled={not play.can_undo} on.click={play.undo()}>
      <Icon name={icons.undo_2}/><span class="wide-only">"Undo"</span>
    </button>
    if play.loser is not none {
      <button class="primary" on.click={play.play_again()}>"Play again"</button>
    }
  </section>
}
