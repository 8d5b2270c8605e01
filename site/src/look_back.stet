// Looking back over a finished game. This works on a copy, and has no way to the game or its save.
import ./rules/review { Review }
import ./rules/sitting { Sitting }

var review: Review? = none
pub live is_open = @review is not none
pub live reviewed = @review?.played
pub live last = @reviewed?.steps.size else 0

// A position is known by how many turns came before it.
var chosen: Size? = none
pub live at = @chosen else @last
pub live shown = @reviewed?.rewound(@at)

// The turn that was taken from the position that's shown, unless that's the final one.
pub live step = @reviewed?.steps.get(@at)

pub fn open(played: Sitting) { (@review, @chosen) = (Review.of(played), none) }

pub fn close() { @review = none }

pub fn go_to(position: Size) { @chosen = position }

pub fn previous() { go_to(max(@at - 1, 0)) }

pub fn next() { go_to(min(@at + 1, @last)) }
