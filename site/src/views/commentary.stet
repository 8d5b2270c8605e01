// Takes the prompt's place while looking back, to step through the turns and tell of each.
import icons { Icon }
import ../current
import ../look_back
import ../play
import ../shown
import ../words
import ./badges { Badges }

fn notice() -> Text? {
  if look_back.is_working { return "Working out the verdicts…" }
  if look_back.deciding_turn is some(:last_slip(_)) { none } else { "Found no slip by the loser." }
}

pub view Commentary() {
  live mover = words.name(current.sitting, shown.game.mover)

  <section class="commentary panel {shown.game.mover.name}">
    <div class="stepper" role="group" aria-label="Looking back">
      <button aria-label="Previous" disabled={look_back.at == 0} on.click={look_back.previous()}>
        <Icon name={icons.chevron_left}/><span>"Previous"</span>
      </button>
      <button
        aria-label="Next"
        disabled={look_back.at == look_back.last}
        on.click={look_back.next()}
      >
        <span>"Next"</span><Icon name={icons.chevron_right}/>
      </button>
      if play.resumable is not none {
        <button class="play-on" on.click={play.play_on()}>"Play on from here"</button>
      }
      <button class="primary done" on.click={look_back.close()}>"Done"</button>
    </div>
    <div role="status">
      if look_back.step is some(step) {
        <h2>"Turn {look_back.at + 1} of {look_back.last}: {@mover}"</h2>
        if look_back.verdict is some(verdict) { <p class="verdict"><Badges verdict={verdict}/></p> }
        <p class="played">"Played: {words.outline(step.turn)}"</p>
        if look_back.verdict?.better is some(better) {
          <p class="better">"Better: {words.outline(better)}"</p>
        }
      } else {
        <h2>"The final position"</h2>
        <p>"{@mover} can't safely reach anything."</p>
      }
      if notice() is some(text) { <p class="notice">{text}</p> }
    </div>
  </section>
}
