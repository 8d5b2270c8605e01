import test_tabs { css, open_tab, wait }
import ./page_fixtures { buttons_for, headline, open_position, start_puzzle, take_turn, ticks }
import ./rules/fixtures { blue_to_bite, winning_bite }
import ./rules/puzzles { Puzzle }
import ./rules/rivals { Rival }

with test_tabs

test "a logbook that can't be read starts again empty" {
  set_time_limit(120s)
  tab = open_tab("/")
  tab.store(:local, "logbook", "nonsense")
  tab.reload()
  expect headline(tab) == "Your turn, in red"
  tab.click("Puzzles")
  expect tab.count(css(".tile")) == 9 and ticks(tab) == []
  tab.click("Cancel")
  start_puzzle(tab, "One more bite")
  take_turn(tab, winning_bite)
  tab.reload()
  tab.click("Puzzles")
  expect ticks(tab) == ["One more bite"]
}

test "a win marks just that rival as beaten" {
  tab = open_position(Puzzle.one_more_bite.game(), mode: :versus(:mabel))
  take_turn(tab, winning_bite)
  expect headline(tab) == "Breakfast is yours!"
  tab.click("New game")
  expect ticks(tab) == ["Steady Mabel"]
}

test "neither a loss nor a win between friends goes in the logbook" {
  tab = open_position(Puzzle.one_more_bite.game())
  take_turn(tab, winning_bite)
  expect headline(tab) == "Red wins breakfast"

  other = open_position(blue_to_bite(), mode: :versus(:doug))
  wait(3s)
  expect headline(other) == "Dozy Doug wins breakfast"
  expect other.stored(:local, "logbook") is none

  won = open_position(Puzzle.one_more_bite.game(), mode: :versus(:doug))
  take_turn(won, winning_bite)
  expect won.stored(:local, "logbook") == `{"conquered":[{"versus":"doug"}]}`
}

test "tabs that are open together each add their win, once" {
  tabs = [Rival.doug, :ingrid, :doug].map(
    rival => open_position(Puzzle.one_more_bite.game(), mode: :versus(rival))
  )
  for label in buttons_for(winning_bite) {
    for tab in tabs { tab.click(label) }
  }

  expect tabs[0].stored(:local, "logbook")
    == `{"conquered":[{"versus":"doug"},{"versus":"ingrid"}]}`
}
