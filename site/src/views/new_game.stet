// The dialog in which to choose the next game.
import widgets/dialog
import ../art/climber { ClimberArt, Mood }
import ../current
import ../logbook
import ../play
import ../rules/cargo { Climber }
import ../rules/rivals { Rival }
import ../rules/sitting { DealtMode }

table portrait_mood(rival: Rival) -> Mood {
  :doug   => :queasy
  :mabel  => :calm
  :ingrid => :smug
}

pub view NewGame(on.close) {
  var does_blue_start = current.sitting.opening().mover == :blue
  var is_quick = current.sitting.pace() == :quick

  fn start(mode: DealtMode) {
    play.start_game(
      mode,
      if @does_blue_start { :blue } else { :red },
      if @is_quick { :quick } else { :full },
    )
    on.close()
  }

  <dialog.Dialog aria-label="Choose a game" on.close={on.close()}>
    <h2>"Who's sharing the platform?"</h2>
    <div class="opponents">
      for rival in Rival.all {
        <Opponent
          title={rival.title}
          about={rival.about}
          is_beaten={logbook.has(:versus(rival))}
          on.click={start(:versus(rival))}
        >
          <ClimberArt climber={:blue} rival={rival} mood={portrait_mood(rival)}/>
        </Opponent>
      }
      <Opponent title="A friend" about="Take turns on this screen." on.click={start(:friends)}>
        <g transform="translate(-20 -6) scale(0.75)"><ClimberArt climber={:red}/></g>
        <g transform="translate(20 -6) scale(0.75)"><ClimberArt climber={:blue}/></g>
      </Opponent>
    </div>
    <footer>
      <div class="switches">
        <label>
          <input type="checkbox" role="switch" checked={edit @does_blue_start}/>"Blue goes first"
        </label>
        <label>
          <input type="checkbox" role="switch" checked={edit @is_quick}/>"Quick breakfast"
        </label>
      </div>
      <button on.click={on.close()}>"Cancel"</button>
    </footer>
  </dialog.Dialog>
}

view Opponent(title: Str, about: Str, is_beaten: Bool = false, children: view(), ...button) {
  <button class="tile" aria-label={title} aria-description={about} ...>
    <svg viewBox="-48 -93 96 96" aria-hidden="true">children()</svg>
    <span>
      <strong>{title}</strong>
      if is_beaten { " " <span class="conquered">"✓ Beaten"</span> }
      <small>{about}</small>
    </span>
  </button>
}
