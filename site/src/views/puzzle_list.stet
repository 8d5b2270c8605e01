// The dialog in which to choose a puzzle.
import widgets/dialog
import ../logbook
import ../play
import ../rules/puzzles { Puzzle }

pub view PuzzleList(on.close) {
  fn start(puzzle: Puzzle) {
    play.start_puzzle(puzzle)
    on.close()
  }

  <dialog.Dialog aria-label="Choose a puzzle" on.close={on.close()}>
    <h2>"Awkward breakfasts"</h2>
    <p>"In each of these you can strand Iron Ingrid, however she wriggles."</p>
    <div class="puzzles">
      for puzzle in Puzzle.all {
        <button class="tile" on.click={start(puzzle)}>
          <span>
            <strong>{puzzle.title}</strong>
            <small>
              {puzzle.turns.with_noun("turn", "turns")}
              if logbook.has(:puzzle(puzzle)) { " " <span class="conquered">"✓ Solved"</span> }
            </small>
          </span>
        </button>
      }
    </div>
    <footer><button on.click={on.close()}>"Cancel"</button></footer>
  </dialog.Dialog>
}
