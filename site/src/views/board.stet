// The platform from above, on which the game is played.
import ../art/climber { ClimberArt }
import ../art/things { ThingArt }
import ../choosing
import ../current
import ../look_back
import ../rules/cargo { Climber, Thing, total_weight }
import ../rules/grid { Square, all_squares }
import ../shown
import ./marks { BalanceMark, PatchArea }
import ./moods { mood_of }
import ./targets { Targets }
import ./trail { Trail }

// The width of a square in the drawing, whose origin is the platform's middle.
pub const cell = 100
const notch = F64(cell) / F64(total_weight)

pub view Board() {
  <div class="board" tabindex="-1">
    <svg viewBox="-375 -290 750 580" role="img" aria-label="The platform from above">
      <Surroundings/>
      <Deck/>
      <g transform="scale({notch})"><PatchArea/></g>
      for thing in Thing.all { <ThingPiece thing={thing}/> }
      for climber in Climber.all { <ClimberPiece climber={climber}/> }
      if look_back.step is some(step) {
        <Trail from={step.from} turn={step.turn} kind={:played}/>
        if look_back.verdict?.better is some(better) {
          <Trail from={step.from} turn={better} kind={:better}/>
        }
      }
      <g transform="scale({notch})"><BalanceMark radius={2.9}/></g>
    </svg>
    if current.can_choose { <Targets/> }
  </div>
}

view Surroundings() {
  <path class="rock" d="M-375-290h750v46l-60-8l-90 5l-130-6l-150 7l-120-6l-130 4l-70 9z"/>
  <path
    class="cracks"
    d="M-300-290l14 16l-6 14M-140-290l-12 14l10 12M170-290l10 12l22 6M310-290l-14 20"
  />
  <path
    class="mist"
    d="M-375 290v-34q40-26 80 2q60-8 90 16q60-16 120 8h170q50-26 110-10q40-30 100-12q40-34 80-14v44z"
  />
  <text class="compass" y="-270">"WALL"</text>
  <text class="compass" y="280">"DROP"</text>
}

view Deck() {
  for square in all_squares key (square.x, square.y) {
    <rect
      class="cloth"
      class.shaded={(square.x + square.y) % 2 != 0}
      x={square.x * cell - cell / 2}
      y={square.y * cell - cell / 2}
      width={cell}
      height={cell}
    />
  }
  <rect class="hem" x="-344" y="-244" width="688" height="488" rx="5"/>
  <rect class="tubing" x="-354" y="-254" width="708" height="508" rx="12"/>
}

view ThingPiece(thing: Thing) {
  live is_eaten = shown.layout.place(thing) is :inside(_)

  <Piece
    name={thing.name}
    square={shown.layout.square(thing)}
    weight={thing.weight}
    is_gone={@is_eaten}
  >
    <g class="thing" class.held={choosing.held == thing}><ThingArt thing={thing}/></g>
  </Piece>
}

view ClimberPiece(climber: Climber) {
  live weight = shown.layout.weight(climber)

  <Piece name={climber.name} square={shown.layout.seat(climber)} weight={@weight}>
    <g transform="translate(0 38)">
      <ClimberArt
        climber={climber}
        rival={current.sitting.rival()}
        weight={@weight}
        mood={mood_of(climber)}
      />
    </g>
  </Piece>
}

view Piece(name: Str, square: Square, weight: Int, is_gone: Bool = false, children: view()) {
  <g
    class="piece"
    class.gone={is_gone}
    data-piece={name}
    style.translate="{square.x * cell}px {square.y * cell}px"
  >
    <ellipse cy="27" rx="31" ry="8" opacity="0.12"/>
    children()
    <g class="weight" transform="translate(33 33)">
      <circle r="13"/>
      <text y="6">{weight}</text>
    </g>
  </g>
}
