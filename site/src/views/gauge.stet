// A close-up of the patch, ruled in notches, with the room that's left on each side of the point.
import ../choosing
import ../current
import ../rules/grid { Direction }
import ../rules/patch { next_strap, strap_length, widest }
import ../shown
import ./marks { BalanceMark, PatchArea, PatchBox }

table label_position(edge: Direction) -> (Int, Int) {
  :left  => (-30, 1)
  :right => (30, 1)
  :wall  => (0, -20)
  :drop  => (0, 23)
}

pub view Gauge() {
  <section class="gauge panel">
    <div class="dial">
      <svg viewBox="-36 -25 72 50" role="group" aria-label="A close-up of the safe patch">
        <PatchBox class="lost" patch={widest}/>
        <PatchArea/>
        <Ruling/>
        <Preview/>
        <BalanceMark radius={1.3}/>
        for edge in Direction.all { <Room edge={edge}/> }
      </svg>
    </div>
    <div class="legend">
      <h2>"Notches to spare"</h2>
      <p>"Anything that moves one square takes the point along by its own weight."</p>
      <p class="key staying">
        if current.is_over {
          "A turn had to end on the green."
        } else {
          "End your turn on the green. Its edge counts."
        }
      </p>
      if shown.game.patch() != shown.game.next_patch() {
        <p class="key going">
          "The {next_strap(shown.game.straps_out).name} strap "
          if current.is_over {
            "was next to go."
          } else {
            "goes next, and takes {strap_length} notches."
          }
        </p>
      }
    </div>
  </section>
}

view Ruling() {
  <g class="ruling">
    for x in -widest.left..=widest.right {
      <line class.major={x % strap_length == 0} x1={x} x2={x} y1={-widest.wall} y2={widest.drop}/>
    }
    for y in -widest.wall..=widest.drop {
      <line class.major={y % strap_length == 0} x1={-widest.left} x2={widest.right} y1={y} y2={y}/>
    }
  </g>
}

// Where the point would go, for the choice that's being considered.
view Preview() {
  if choosing.previewed is some(tried) {
    (from, to) = (choosing.settled.balance(), tried.layout.balance())
    <g class="preview" class.unsafe={not tried.is_safe()}>
      <line x1={from.x} y1={from.y} x2={to.x} y2={to.y}/>
      <circle cx={to.x} cy={to.y} r="1.2"/>
    </g>
  }
}

view Room(edge: Direction) {
  // An unsafe shuffle is measured from the amber's edge, as it is in the words that refuse it.
  live limits = choosing.lurching?.patch else shown.game.next_patch()
  live notches = @limits.room(shown.balance, edge)
  live at = label_position(edge)

  <text class="room" class.over={@notches < 0} x={@at.0} y={@at.1}>
    <tspan class="notches">"{@notches} "</tspan>
    if edge.dx == 0 {
      <tspan>{edge.name}</tspan>
    } else {
      <tspan x={@at.0} dy="1.15em">{edge.name}</tspan>
    }
  </text>
}
