import icons { Icon }
import site
import worker
import ./current
import ./keys
import ./look_back
import ./play
import ./reply
import ./rules/logbook { Logbook }
import ./rules/sitting { Sitting }
import ./sounds
import ./thinking
import ./views/board { Board }
import ./views/climbers { Climbers }
import ./views/commentary { Commentary }
import ./views/gauge { Gauge }
import ./views/help { Help }
import ./views/inquest { Inquest }
import ./views/new_game { NewGame }
import ./views/prompt { Prompt }
import ./views/puzzle_list { PuzzleList }
import ./views/side_view { SideView }
import ./views/turn_list { TurnList }

// The built site works from any folder.
const config = site.Config { base: "./" }

// No click or key, anywhere on the page, can shuffle the rival's climber or take its turn.
claim never uses Sitting.rivals_shuffle except [reply.take_rivals_turn]
claim never uses Sitting.after_rivals_turn except [reply.take_rivals_turn]

// Only a turn that's played adds to the logbook.
claim never uses Logbook.record except [play.finish_turn]

// Nothing can wait for a worker without the limit on its download.
claim never uses worker.Workers except [thinking.run]

type Popup = closed | new_game | puzzles | help

var popup = Popup.closed

view Page() {
  <div class="page dark" class.looking-back={look_back.is_open} on.keydown={keys.press(event)}>
    <Masthead/>
    <main class="table">
      <div class="watching">
        <SideView/>
        <Gauge/>
        if look_back.is_open { <TurnList/> }
      </div>
      <div class="playing">
        if look_back.is_open { <Commentary/> } else { <Prompt/> }
        <Board/>
        if current.is_over and not look_back.is_open { <Inquest/> }
        <Climbers/>
      </div>
    </main>
    if @popup == :help { <Help on.close={@popup = :closed}/> }
    if @popup == :puzzles { <PuzzleList on.close={@popup = :closed}/> }
    if @popup == :new_game {
      // Its switches start from the game on the page, which the browser's Back can change.
      <NewGame key={current.sitting.opening()} on.close={@popup = :closed}/>
    }
  </div>
}

view Masthead() {
  <header class="masthead">
    <hgroup>
      <h1>"Breakfast on the Cliff"</h1>
      <p>"Leave the other climber nothing safe to do."</p>
    </hgroup>
    <nav aria-label="Game">
      <button class="ghost" on.click={@popup = :new_game}>
        <Icon name={icons.tent}/>"New game"
      </button>
      <button class="ghost" on.click={@popup = :puzzles}>
        <Icon name={icons.puzzle}/>"Puzzles"
      </button>
      <button class="ghost" on.click={@popup = :help}><Icon name={icons.book_open}/>"Rules"</button>
      <button
        class="ghost icon"
        aria-label={if sounds.is_on { "Mute" } else { "Unmute" }}
        on.click={sounds.toggle()}
      >
        <Icon name={if sounds.is_on { icons.volume_2 } else { icons.volume_x }}/>
      </button>
    </nav>
  </header>
}
