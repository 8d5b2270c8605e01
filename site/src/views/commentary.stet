// Takes the prompt's place while looking back, to step through the turns and tell of each.
import icons { Icon }
import ../look_back
import ../play
import ../words

pub view Commentary() {
  live mover = words.name(play.current, play.game.mover)

  <section class="commentary panel {play.game.mover.name}">
    <div class="stepper" role="group" aria-label="Looking back">
      <button aria-label="Previous" disabled={look_back.at == 0} on.click={look_back.previous()}>
        <Icon name={icons.chevron_left}/><span>"Previous"</span>
      </button>
      <button aria-label="Next" disabled={look_back.at == look_back.last} on.click={look_back.next()}>
        <span>"Next"</span><Icon name={icons.chevron_right}/>
      </button>
      <button class="primary done" on.click={look_back.close()}>"Done"</button>
    </div>
    <div role="status">
      if look_back.step is some(step) {
        <h2>"Turn {look_back.at + 1} of {look_back.last}: {@mover}"</h2>
        <p class="played">"Played: {words.outline(step.turn)}"</p>
      } else {
        <h2>"The final position"</h2>
        <p>"{@mover} can't safely reach anything."</p>
      }
    </div>
  </section>
}
