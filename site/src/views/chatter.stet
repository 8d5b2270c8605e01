// What the climbers say, in a bubble in the side view.
import ../play
import ../rules/cargo { Climber, Thing }

pub data Remark { speaker: Climber, text: Text }

table on_eating(thing: Thing) -> Str {
  :melon    => "Look out below! Pips!"
  :loaf     => "Yes, the whole loaf."
  :pancakes => "Oh, were those yours?"
  :cheese   => "Aged at altitude."
  :banana   => "Mind the peel."
  :egg      => "A bit runny."
  else      => "Hardly weighs a thing."
}

table on_sliding(thing: Thing) -> Str? {
  :kettle   => "Tea? Come and get it."
  :skillet  => "Just tidying up."
  :saucepan => "Was that a creak?"
  :doughnut => "Saving it for later."
  else      => none
}

pub fn remark() -> Remark? {
  if play.lurching is not none {
    return Remark { speaker: play.game.mover.other(), text: "Back! Back! BACK!" }
  }

  if play.loser is some(loser) {
    return Remark { speaker: loser, text: "I wasn't hungry anyway." }
  }

  if play.shuffled is not none { return none }

  step = try play.shown.steps.last()
  text = match step.turn.action {
    :eat(thing) => on_eating(thing)
    :slide(thing, _) => try on_sliding(thing)
  }

  Remark { speaker: step.from.mover, text }
}

// The bubble's tail points at (x, y), and the rest keeps inside a picture that's `room` wide.
pub view Bubble(text: Str, x: F64, y: F64, room: F64) {
  live half = 14.0 + 4.0 * F64(text.size)
  live middle = x.clamp(@half + 4.0, room - @half - 4.0)

  // If it's enlarged about this point, it still keeps inside the picture.
  live fixed_x = room * (@middle - @half) / (room - 2.0 * @half)

  <g class="bubble" fill="#fff">
    <path d="M{x} {y}l-8-12h16z"/>
    <g class="balloon" style.transform-origin="{@fixed_x}px {y - 10.0}px">
      <rect x={@middle - @half} y={y - 42.0} width={@half * 2.0} height="32" rx="12"/>
      <text
        x={@middle}
        y={y - 21.0}
        fill="#2b2140"
        font-size="16"
        font-style="italic"
        text-anchor="middle"
      >
        {text}
      </text>
    </g>
  </g>
}
