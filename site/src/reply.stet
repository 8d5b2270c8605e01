// The rival's reply.
import ./choosing
import ./current
import ./play
import ./thinking

// The page takes its turn a part at a time, so that it can be followed.
task take_rivals_turn {
  run while not current.sitting.is_person(current.game.mover)
  restart on current.sitting

  await sleep(800ms)
  plan = await thinking.about(current.sitting, (asked, seed) => asked.rivals_plan(seed)) else return
  if current.sitting.rivals_shuffle(plan.turn.shuffle) is some(begun) { choosing.begin(begun) }
  await sleep(600ms)
  choosing.hold(plan.turn.action.thing())
  await sleep(500ms)
  if current.sitting.after_rivals_turn(plan) is some(next) { play.finish_turn(plan.turn, next) }
}
