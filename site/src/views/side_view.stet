// The platform as a passing bird would see it, with its tilt.
import math { tau }
import ../art/climber { ClimberArt }
import ../art/scenery { Scenery }
import ../art/things { ThingArt }
import ../current
import ../rules/cargo { total_weight }
import ../rules/game { longest_game }
import ../rules/grid { Direction, all_squares, last_column, last_row }
import ../rules/patch { next_strap, times_let_out }
import ../shown
import ../sway { Figure, Spot }
import ../words
import ./chatter
import ./moods { mood_of }

const anchor = Spot { x: 300.0, y: 46.0 }
const deck_height = 300.0
const square_width = 58.0
const half_width = F64(last_column) + 0.5
const half_depth = F64(last_row) + 0.5

// The bird is this many degrees above a level deck.
const elevation = 21.0

var motion = sway.at_rest(shown.layout)

live roll = degrees(@motion.lean.x)
live pitch = degrees(@motion.lean.y)

fn degrees(notches: F64) -> F64 { (notches * 0.6).clamp(-20.0, 20.0) }
fn radians(angle: F64) -> F64 { angle * tau / 360.0 }

task swing {
  restart on shown.layout

  goal = sway.at_rest(shown.layout)
  is_animated = not Window.matches_media("(prefers-reduced-motion: reduce)")
  var last_frame = await Window.next_frame()
  while is_animated and not @motion.has_reached(goal) {
    now = await Window.next_frame()
    @motion.advance(goal, min(now - last_frame, 50.0) / 1000.0)
    last_frame = now
  }

  @motion = goal
}

// Where a place on the deck, given in squares, falls in the picture.
fn project(x: F64, y: F64) -> Spot {
  across = x * square_width * (1.0 + y * 0.045)
  down = y * square_width * radians(elevation + @pitch).sin()
  (sine, cosine) = (radians(@roll).sin(), radians(@roll).cos())

  // The platform swings across until its balance point is under the anchor.
  middle = anchor.x - @motion.lean.x * square_width / F64(total_weight)
  Spot { x: middle + across * cosine - down * sine, y: deck_height + across * sine + down * cosine }
}

fn points(spots: [Spot]) -> Text {
  spots.map(spot => "{spot.x.to_fixed(1)},{spot.y.to_fixed(1)}").join(" ")
}

fn outline(left: F64, back: F64, right: F64, front: F64) -> Text {
  points([project(left, back), project(right, back), project(right, front), project(left, front)])
}

pub view SideView() {
  <figure class="side-view">
    <svg viewBox="0 0 600 450" role="img" aria-label="The platform from the side">
      <Scenery daylight={F64(shown.game.straps_out) / F64(longest_game)}/>
      <g class="rig">
        <Tent/>
        <Deck/>
        for edge in [Direction.wall, :left, :right] { <Strap edge={edge}/> }
        for figure in @motion.figures.sorted_by(it => it.spot.y) { <Passenger figure={figure}/> }
        // The front strap is faint, since it may cross someone's face.
        <g opacity="0.45"><Strap edge={:drop}/></g>
      </g>
      <g class="inked" transform="translate({anchor.x} {anchor.y})">
        <circle cy="-24" r="8" fill="#b9c9d4"/>
        <rect
          x="-7"
          y="-25"
          width="14"
          height="28"
          rx="7"
          fill="none"
          stroke="#eef3f7"
          stroke-width="4"
        />
      </g>
      <EndOn/>
      <Speech/>
    </svg>
    <figcaption>{words.lean(shown.balance)}</figcaption>
  </figure>
}

view Tent() {
  live back = [anchor, project(-half_width, -half_depth), project(half_width, -half_depth)]

  <polygon class="inked" points={points(@back)} fill="#1f6672"/>
  for i, x in [-half_width, half_width] key i {
    <polygon
      class="inked"
      points={points([anchor, project(x, -half_depth), project(x, 0.9)])}
      fill="#35a0a0"
    />
  }
}

view Deck() {
  live rim = outline(-half_width, -half_depth, half_width, half_depth)
  live safe = shown.game.patch()

  <polygon points={@rim} fill="#fbf0d9"/>
  for square in all_squares key (square.x, square.y) {
    if (square.x + square.y) % 2 == 0 { continue }
    (x, y) = (F64(square.x), F64(square.y))
    <polygon points={outline(x - 0.5, y - 0.5, x + 0.5, y + 0.5)} fill="#ecd7b0"/>
  }
  <polygon
    class="patch"
    points={outline(
      -squares(@safe.left),
      -squares(@safe.wall),
      squares(@safe.right),
      squares(@safe.drop),
    )}
  />
  <polygon class="rim" points={@rim} stroke="#9c531c" transform="translate(0 4)"/>
  <polygon class="rim top" points={@rim} stroke="#f29a38"/>
}

fn squares(notches: Int) -> F64 { F64(notches) / F64(total_weight) }

// A strap's buckle slips further down each time that it's let out.
view Strap(edge: Direction) {
  live end = project(F64(edge.dx) * half_width, F64(edge.dy) * half_depth)
  live line = points([anchor, @end])
  live slipped = 18 + 8 * times_let_out(edge, shown.game.straps_out)

  <polyline class="strap" class.next={edge == next_strap(shown.game.straps_out)} points={@line}/>
  <polyline class="buckle" points={@line} pathLength="100" style.stroke-dashoffset="{-@slipped}"/>
}

view Passenger(figure: Figure) {
  live foot = project(figure.spot.x, figure.spot.y + 0.2)

  <g
    class="passenger"
    transform="translate({@foot.x} {@foot.y}) rotate({@roll}) scale({1.0 + figure.spot.y * 0.045})"
  >
    match figure.load {
      // A climber leans back against the slope.
      :climber(climber) => <g transform="skewX({@roll * 0.9})">
        <ClimberArt
          climber={climber}
          rival={current.sitting.rival()}
          weight={shown.layout.weight(climber)}
          mood={mood_of(climber)}
        />
      </g>
      :thing(thing) => <g class="thing" class.eaten={shown.layout.place(thing) is :inside(_)}>
        <ThingArt thing={thing}/>
      </g>
    }
  </g>
}

view Speech() {
  remark = chatter.remark() else return
  speaker = @motion.figures.first_where(it => it.load == :climber(remark.speaker)) else return
  foot = project(speaker.spot.x, speaker.spot.y)

  <chatter.Bubble text={remark.text} x={foot.x} y={foot.y - 94.0}/>
}

// A tilt toward the wall or the drop is hard to judge from the front, so this shows it end on.
view EndOn() {
  <g class="inset" transform="translate(56 56)">
    <circle r="44" fill="#2b2140" stroke="#fff3e2" stroke-width="2"/>
    <path d="M-30-31a43 43 0 0 0 0 62z" fill="#c97b5c"/>
    <g class="end-on" transform="translate(4 10) rotate({@pitch.to_fixed(1)})">
      <path d="M-24 0l24-40l24 40" fill="#1f6672" stroke="#fff3e2" stroke-width="1.5"/>
      <path d="M-26 0h52" stroke="#f29a38" stroke-width="5" stroke-linecap="round"/>
    </g>
    <text x="2" y="33" fill="#fff3e2" font-size="12" text-anchor="middle">"end on"</text>
  </g>
}
