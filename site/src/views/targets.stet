// The buttons that lie over the board's squares.
import icons { Icon }
import ../current
import ../play
import ../rules/attempt { Attempt }
import ../rules/cargo { Thing }
import ../rules/grid { Square, last_column, last_row }
import ../words

pub view Targets() {
  <div
    class="targets {current.game.mover.name}"
    class.lurching={play.lurching is not none}
    role="group"
    aria-label="Choices"
  >
    for thing in play.reachable { <ThingTarget thing={thing}/> }
    for tried in play.choices key words.choice(tried) { <ChoiceTarget tried={tried}/> }
    if play.shuffled is not none and play.held is none {
      <SquareButton
        square={current.game.layout.seat(current.game.mover)}
        class="back"
        aria-label="Shuffle back"
        on.click={play.clear_turn()}
      >
        <span class="disc"><Icon name={icons.undo_2}/></span>
      </SquareButton>
    }
  </div>
}

fn is_hinted(tried: Attempt) -> Bool {
  hint = play.hint?.turn else return false
  tried.shuffle == hint.shuffle and (tried.action is none or tried.action == hint.action)
}

view ThingTarget(thing: Thing) {
  live is_useful = play.actions.any(tried => tried.action?.thing() == thing and tried.is_safe())

  <SquareButton
    square={play.settled.square(thing)}
    class="reachable"
    class.hinted={
      play.held != thing
        and play.actions.any(tried => is_hinted(tried) and tried.action?.thing() == thing)
    }
    class.useless={not @is_useful}
    aria-label="Reach for the {thing.name}"
    aria-pressed={play.held == thing}
    on.click={play.hold(thing)}
  />
}

view ChoiceTarget(tried: Attempt) {
  // Food is eaten by bringing it to the climber's own square.
  live square = tried.action.map(action => tried.layout.square(action.thing()))
    else tried.layout.seat(current.game.mover)
  live is_dead_end = tried.is_safe() and current.game.safe_turns_by(tried.shuffle).is_empty()
  live warning = if not tried.is_safe() {
    " (unsafe)"
  } else if @is_dead_end {
    " (dead end)"
  } else {
    ""
  }

  <SquareButton
    square={@square}
    class="choice"
    class.unsafe={not tried.is_safe()}
    class.hinted={is_hinted(tried)}
    class.dead-end={@is_dead_end}
    aria-label="{words.choice(tried)}{@warning}"
    on.click={play.choose(tried)}
    on.pointerenter={play.preview(tried)}
    on.pointerleave={play.preview(none)}
    on.focus={play.preview(tried)}
    on.blur={play.preview(none)}
  >
    if tried.direction() is some(way) {
      <span class="disc to-{way.name}">
        <Icon name={if tried.is_safe() { icons.arrow_up } else { icons.x }}/>
      </span>
    } else {
      <span class="disc mouthful">
        <Icon name={if tried.is_safe() { icons.utensils } else { icons.x }}/>"Eat"
      </span>
    }
    if @is_dead_end { <small>"dead end"</small> }
  </SquareButton>
}

view SquareButton(square: Square, children: view() = view() {}, ...button) {
  <button
    class="square"
    style.grid-column="{square.x + last_column + 1}"
    style.grid-row="{square.y + last_row + 1}"
    ...
  >
    children()
  </button>
}
