// The game that's on the page.
import ./rules/deal { deal }

pub var game = deal(1, :red)

pub live layout = @game.layout
pub live balance = @layout.balance()
