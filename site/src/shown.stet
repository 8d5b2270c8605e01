// What the board, the close-up and the side view draw. That's the game in current.stet, or an
// earlier moment of it while looking back, so a game that's over may be shown with no loser yet.
import ./choosing
import ./current
import ./hint
import ./look_back
import ./rules/attempt { Attempt }
import ./rules/game { Game }
import ./rules/turn { Turn }

pub live sitting = look_back.rewound else current.sitting
pub live game = @sitting.game
pub live loser = @game.loser()

// The pieces also follow a shuffle that's waiting for its action, and act out an unsafe attempt.
pub live layout = choosing.lurching?.layout else choosing.shuffled?.layout else @game.layout
pub live balance = @layout.balance()

// Looking back leaves the game just as it found it, and nobody moves meanwhile.
tested claim if look_back.reviewed is some(played) {
  played == current.sitting and @layout == @game.layout
}

// Nothing is left over from an earlier position.
tested claim if choosing.shuffled is some(tried) {
  attempt.of_shuffle(@game, tried.shuffle) == tried
}

tested claim if choosing.held is some(thing) { choosing.reachable.has(thing) }
tested claim if choosing.refused is some(tried) { could_try(@game, tried) }
tested claim if choosing.previewed is some(tried) { could_try(@game, tried) }

tested claim if hint.given is some(advised) {
  current.can_choose and @game.after(advised.turn) is not none
}

fn could_try(position: Game, tried: Attempt) -> Bool {
  action = tried.action else return attempt.of_shuffle(position, tried.shuffle) == tried
  attempt.of_turn(position, Turn { shuffle: tried.shuffle, action }) == tried
}
