// A turn drawn on the board: an arrow for the shuffle, and one for whatever was slid or eaten.
import math { tau }
import ../rules/attempt
import ../rules/game { Game }
import ../rules/grid { Square }
import ../rules/turn { Turn }
import ../words
import ./board { cell }

// The two kinds keep to either side of the squares' middles, so that neither hides the other.
pub table TrailKind | title: Str | offset: Int {
  played            | "Played"   | -13
  better            | "Better"   | 13
}

pub view Trail(from: Game, turn: Turn, kind: TrailKind) {
  ending = attempt.of_turn(from, turn)?.layout else return
  thing = turn.action.thing()
  taken_from = from.layout.square(thing)

  <g class="trail {kind.name} {from.mover.name}">
    <title>"{kind.title}: {words.outline(turn)}"</title>
    <Arrow from={from.layout.seat(from.mover)} to={ending.seat(from.mover)} offset={kind.offset}/>
    <Arrow from={taken_from} to={ending.square(thing)} offset={kind.offset}/>
    if turn.action is :eat(_) {
      <text x={taken_from.x * cell - 22} y={taken_from.y * cell + 8 + kind.offset * 5 / 2}>
        "eat"
      </text>
    }
  </g>
}

view Arrow(from: Square, to: Square, offset: Int) {
  (across, down) = (F64((to.x - from.x) * cell), F64((to.y - from.y) * cell))
  degrees = down.atan2(across) * 360.0 / tau
  tip = across.hypot(down) - 14.0

  // An arrow and one that points the opposite way are moved to the same side.
  aside = if (to.x, to.y) > (from.x, from.y) { offset } else { -offset }

  <path
    data-squares="{from.x} {from.y} to {to.x} {to.y}"
    transform="translate({from.x * cell} {from.y * cell}) rotate({degrees.to_fixed(0)}) translate(0 {aside})"
    d="M{tip} 0l-24 16v-10h-32v-12h32v-10z"
  />
}
