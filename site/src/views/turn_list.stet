// The turns of the game that's being looked back over.
import ../current
import ../look_back
import ../rules/sitting { Step }
import ../words
import ./badges { Badges }

fn is_beside_board() -> Bool { Window.matches_media("(width >= 46rem)") }

pub view TurnList() {
  // Beside the board the list scrolls by itself, and can follow along without moving the page.
  task follow {
    restart on look_back.at

    if is_beside_board() { Window.scroll_into_view("turn-{look_back.at}") }
  }

  <section class="turn-list panel">
    <h2>"The turns"</h2>
    <ol>
      for at, step in current.sitting.steps key at {
        <Row at={at}><Summary at={at} step={step}/></Row>
      }
      <Row at={look_back.last}><span class="what">"The final position"</span></Row>
    </ol>
  </section>
}

view Row(at: Size, children: view()) {
  fn show() {
    look_back.go_to(at)

    // Under the board, the list is reached by scrolling the platform away.
    if not is_beside_board() { Window.scroll("html", 0, 0) }
  }

  <li id="turn-{at}">
    <button
      class="plain"
      aria-current={if at == look_back.at { "step" } else { none }}
      on.click={show()}
    >
      children()
    </button>
  </li>
}

view Summary(at: Size, step: Step) {
  <span class="who {step.from.mover.name}">
    "{at + 1} {words.name(current.sitting, step.from.mover)}"
  </span>
  if look_back.verdict_at(at) is some(verdict) {
    <Badges verdict={verdict}/>
  } else {
    <span class="badge">"…"</span>
  }
  <span class="what">{words.outline(step.turn)}</span>
}
