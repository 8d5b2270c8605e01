// What the climbers say, in a bubble in the side view.
import ../choosing
import ../rules/cargo { Climber, Thing }
import ../shown

pub data Remark { speaker: Climber, text: Text }

table on_eating(thing: Thing) -> Str {
  :melon    => "Look out below! Pips!"
  :loaf     => "Yes, the whole loaf."
  :pancakes => "Oh, were those yours?"
  :cheese   => "Aged at altitude."
  :banana   => "Mind the peel."
  :egg      => "A bit runny."
  else      => "Hardly weighs a thing."
}

table on_sliding(thing: Thing) -> Str? {
  :kettle   => "Tea? Come and get it."
  :skillet  => "Just tidying up."
  :saucepan => "Was that a creak?"
  :doughnut => "Saving it for later."
  else      => none
}

pub fn remark() -> Remark? {
  if choosing.lurching is not none {
    return Remark { speaker: shown.game.mover.other(), text: "Back! Back! BACK!" }
  }

  if shown.loser is some(loser) {
    return Remark { speaker: loser, text: "I wasn't hungry anyway." }
  }

  if choosing.shuffled is not none { return none }

  step = try shown.sitting.steps.last()
  text = match step.turn.action {
    :eat(thing) => on_eating(thing)
    :slide(thing, _) => try on_sliding(thing)
  }

  Remark { speaker: step.from.mover, text }
}

// The tail points at (x, y). chatter.css keeps the bubble inside the picture and out of its corner.
pub view Bubble(text: Str, x: F64, y: F64) {
  live half = 14.0 + 4.0 * F64(text.size)

  <g class="bubble" fill="#fff" style.--x={x} style.--y={y} style.--half={@half}>
    <path class="tail" d="M0 0l-16-24h32z"/>
    <g class="balloon">
      <rect x={-@half} y="-32" width={@half * 2.0} height="32" rx="12"/>
      <text y="-11" fill="#2b2140" font-size="16" font-style="italic" text-anchor="middle">
        {text}
      </text>
    </g>
  </g>
}
