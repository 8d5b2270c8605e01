// The buttons that lie over the board's squares.
import icons { Icon }
import ../choosing
import ../current
import ../hint
import ../play
import ../rules/attempt { Attempt }
import ../rules/cargo { Thing }
import ../rules/grid { Square, last_column, last_row }
import ../words

pub view Targets() {
  <div
    class="targets {current.game.mover.name}"
    class.lurching={choosing.lurching is not none}
    role="group"
    aria-label="Choices"
  >
    for thing in choosing.reachable { <ThingTarget thing={thing}/> }
    for tried in choosing.choices key words.choice(tried) { <ChoiceTarget tried={tried}/> }
    if choosing.shuffled is not none and choosing.held is none {
      <SquareButton
        square={current.game.layout.seat(current.game.mover)}
        class="back"
        aria-label="Shuffle back"
        on.click={choosing.clear()}
      >
        <span class="disc"><Icon name={icons.undo_2}/></span>
      </SquareButton>
    }
  </div>
}

fn is_hinted(tried: Attempt) -> Bool {
  hinted = hint.given?.turn else return false
  tried.shuffle == hinted.shuffle and (tried.action is none or tried.action == hinted.action)
}

view ThingTarget(thing: Thing) {
  live is_useful = choosing.actions.any(tried => tried.action?.thing() == thing and tried.is_safe())

  <SquareButton
    square={choosing.settled.square(thing)}
    class="reachable"
    class.hinted={
      choosing.held != thing
        and choosing.actions.any(tried => is_hinted(tried) and tried.action?.thing() == thing)
    }
    class.useless={not @is_useful}
    aria-label="Reach for the {thing.name}"
    aria-pressed={choosing.held == thing}
    on.click={choosing.hold(thing)}
  />
}

view ChoiceTarget(tried: Attempt) {
  // Food is eaten by bringing it to the climber's own square.
  live square = tried.action.map(action => tried.layout.square(action.thing()))
    else tried.layout.seat(current.game.mover)
  live is_dead_end = tried.is_safe() and current.game.safe_turns_by(tried.shuffle).is_empty()
  live warning = if not tried.is_safe() {
    " (unsafe)"
  } else if @is_dead_end {
    " (dead end)"
  } else {
    ""
  }

  <SquareButton
    square={@square}
    class="choice"
    class.unsafe={not tried.is_safe()}
    class.hinted={is_hinted(tried)}
    class.dead-end={@is_dead_end}
    aria-label="{words.choice(tried)}{@warning}"
    on.click={play.choose(tried)}
    on.pointerenter={choosing.preview(tried)}
    on.pointerleave={choosing.preview(none)}
    on.focus={choosing.preview(tried)}
    on.blur={choosing.preview(none)}
  >
    if tried.direction() is some(way) {
      <span class="disc to-{way.name}">
        <Icon name={if tried.is_safe() { icons.arrow_up } else { icons.x }}/>
      </span>
    } else {
      <span class="disc mouthful">
        <Icon name={if tried.is_safe() { icons.utensils } else { icons.x }}/>"Eat"
      </span>
    }
    if @is_dead_end { <small>"dead end"</small> }
  </SquareButton>
}

view SquareButton(square: Square, children: view() = view() {}, ...button) {
  <button
    class="square"
    style.grid-column="{square.x + last_column + 1}"
    style.grid-row="{square.y + last_row + 1}"
    ...
  >
    children()
  </button>
}
