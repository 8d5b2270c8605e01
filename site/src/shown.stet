// What the board, the close-up and the side view draw. That's the game in current.stet, or an
// earlier moment of it while looking back, so a game that's over may be shown with no loser yet.
import ./current
import ./look_back
import ./play
import ./rules/attempt { Attempt }
import ./rules/game { Game }
import ./rules/turn { Turn }

pub live sitting = look_back.rewound else current.sitting
pub live game = @sitting.game
pub live loser = @game.loser()

// The pieces also follow a shuffle that's waiting for its action, and act out an unsafe attempt.
pub live layout = play.lurching?.layout else play.shuffled?.layout else @game.layout
pub live balance = @layout.balance()

// Looking back leaves the game just as it found it, and nobody moves meanwhile.
tested claim if look_back.reviewed is some(played) {
  played == current.sitting and @layout == @game.layout
}

// Nothing is left over from an earlier position.
tested claim if play.shuffled is some(tried) { attempt.of_shuffle(@game, tried.shuffle) == tried }
tested claim if play.held is some(thing) { play.reachable.has(thing) }
tested claim if play.refused is some(tried) { could_try(@game, tried) }
tested claim if play.previewed is some(tried) { could_try(@game, tried) }
tested claim if play.hint is some(advised) {
  current.can_choose and @game.after(advised.turn) is not none
}

fn could_try(position: Game, tried: Attempt) -> Bool {
  action = tried.action else return attempt.of_shuffle(position, tried.shuffle) == tried
  attempt.of_turn(position, Turn { shuffle: tried.shuffle, action }) == tried
}
