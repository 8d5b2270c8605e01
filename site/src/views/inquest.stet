// After a loss, everything that the loser could have tried, and what was wrong with it.
import ../choosing
import ../current
import ../play
import ../rules/attempt { Attempt }
import ../rules/finding
import ../rules/grid { Direction }
import ../words

pub view Inquest() {
  <section class="inquest panel">
    <h2>"Was there really no way out?"</h2>
    <p>"Here's every try, and where it would put the balance. Press one to feel it."</p>
    <div class="shuffles">
      for direction in Direction.all {
        <section class="shuffle-{direction.name}">
          <h3>"Shuffle {direction.words}"</h3>
          <Findings direction={direction}/>
        </section>
      }
    </div>
  </section>
}

view Findings(direction: Direction) {
  match finding.examine(current.game, direction) {
    :off_the_platform => <p>"That's off the platform."</p>
    :square_taken => <p>"That square is taken."</p>
    :unsafe_shuffle(tried) => <Try tried={tried} label="The shuffle itself"/>
    :nothing_in_reach => <p>"Nothing is in reach from there."</p>
    :no_room_to_slide => <p>"What's in reach has no room to slide."</p>
    :actions(tries) => for tried in tries key words.choice(tried) {
      <Try tried={tried} label={words.choice(tried)}/>
    }
  }
}

view Try(tried: Attempt, label: Str) {
  <button
    class="plain"
    on.click={play.choose(tried)}
    on.pointerenter={choosing.preview(tried)}
    on.pointerleave={choosing.preview(none)}
  >
    "{label} "
    <strong>{words.overshoot(tried)}</strong>
  </button>
}
