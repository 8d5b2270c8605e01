// The game as it stands, which is the one that's saved. A look back doesn't change anything here.
// What's drawn is in shown.stet.
import storage
import ./choosing
import ./hint
import ./look_back
import ./rules/sitting { Sitting }
import ./seeds

var first_sitting = Sitting.dealt(:versus(:doug), :red, :full, seeds.fresh())

// Each tab has a game of its own, which outlasts a reload. A later visit in the tab may change it,
// and the browser's Back then returns to this visit with all its vars. That's an outside change.
live saved =
  storage.slot("breakfast", @first_sitting, area: :session, on.outside_change: drop_leftovers())

pub live sitting = @saved.value
pub live game = @sitting.game
pub live loser = @game.loser()
pub live is_over = @loser is not none

// Whether a person has a turn to take.
pub live can_choose = not @is_over and @sitting.is_person(@game.mover)

// Unless the browser refuses to save, the game on the page is the one that a reload would bring
// back.
tested claim @saved.has_failed or (@saved.found == @sitting and not @saved.is_unreadable)

// A slot doesn't save its default, so a reload would deal another. Only a value that differs from
// the default can replace text that's unreadable.
task save_first_sitting {
  if @saved.is_unreadable { return replace_with(@sitting.again(seeds.fresh())) }
  if @saved.found is none { @saved.set(@first_sitting) }
}

pub fn replace_with(next: Sitting) {
  drop_leftovers()
  @saved.set(next)
}

// All that the page shows belongs to the game as it stands (README.md's rule 19). So whenever that
// changes, from here or from outside, this drops whatever was about the old position.
fn drop_leftovers() {
  choosing.clear()
  look_back.close()
  hint.forget()
}
