// The hint that a person has asked for in the current position.
import ./choosing
import ./current
import ./rules/hints { Hint }
import ./thinking

pub var given: Hint? = none

pub action ask() {
  skip if running

  choosing.clear()
  @given = await thinking.about(current.game, (asked, seed) => hints.find(asked, seed))
}

// This also drops a hint that's still being worked out.
pub fn forget() {
  ask.stop()
  @given = none
}
