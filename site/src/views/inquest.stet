// After a loss, everything that the loser could have tried, and what was wrong with it.
import ../play
import ../rules/attempt { Attempt }
import ../rules/grid { Direction }
import ../rules/turn { things_in_reach }
import ../words

pub view Inquest() {
  <section class="inquest panel">
    <h2>"Was there really no way out?"</h2>
    <p>"Here's every try, and how many notches past an edge it lands. Press one to feel it."</p>
    <div class="shuffles">
      for direction in Direction.all {
        <section class="shuffle-{direction.name}">
          <h3>"Shuffle {direction.words}"</h3>
          <Findings direction={direction}/>
        </section>
      }
    </div>
  </section>
}

view Findings(direction: Direction) {
  live mover = play.game.mover

  if attempt.of_shuffle(play.game, direction) is some(shuffled) {
    actions = attempt.actions_after(play.game, shuffled)
    if not shuffled.is_safe() {
      <Try tried={shuffled} label="The shuffle itself"/>
    } else if things_in_reach(shuffled.layout, @mover).is_empty() {
      <p>"Nothing is in reach from there."</p>
    } else if actions.is_empty() {
      <p>"What's in reach has no room to slide."</p>
    } else {
      for tried in actions key words.choice(tried) {
        <Try tried={tried} label={words.choice(tried)}/>
      }
    }
  } else if play.game.layout.seat(@mover).step(direction) is none {
    <p>"That's off the platform."</p>
  } else {
    <p>"That square is taken."</p>
  }
}

view Try(tried: Attempt, label: Str) {
  live overshoot = tried.overshoot()

  <button
    class="plain"
    on.click={play.choose(tried)}
    on.pointerenter={play.preview(tried)}
    on.pointerleave={play.preview(none)}
  >
    "{label} "
    <strong>"{@overshoot.1} {@overshoot.0.name}"</strong>
  </button>
}
