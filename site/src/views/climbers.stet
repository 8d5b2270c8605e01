// A card for each climber, with what they've eaten and what they did last.
import ../art/things { ThingArt }
import ../current
import ../rules/cargo { Climber }
import ../shown
import ../words

pub view Climbers() {
  <div class="climbers">
    for climber in Climber.all { <Card climber={climber}/> }
  </div>
}

view Card(climber: Climber) {
  <section class="climber panel {climber.name}">
    <header>
      <h2>{words.name(current.sitting, climber)}</h2>
      <span>"weight {shown.game.layout.weight(climber)}"</span>
      for thing in shown.game.layout.eaten_by(climber) {
        <svg viewBox="-36 -54 72 64" role="img" aria-label="Ate the {thing.name}">
          <ThingArt thing={thing}/>
        </svg>
      }
    </header>
    <p>{shown.sitting.last_turn(climber).map(words.report) else "Hasn't stirred yet."}</p>
  </section>
}
