// How the climbers feel about the state of things.
import ../art/climber { Mood }
import ../choosing
import ../rules/cargo { Climber }
import ../shown

live least_room =
  shown.game.patch().room(shown.balance, shown.game.patch().tightest_edge(shown.balance))

pub fn mood_of(climber: Climber) -> Mood {
  if choosing.lurching is not none { return :alarmed }
  if shown.loser is some(loser) {
    return if loser == climber { :glum } else { :smug }
  }

  if @least_room <= 3 { :queasy } else if @least_room <= 8 { :uneasy } else { :calm }
}
