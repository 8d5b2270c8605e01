import test_tabs { open_tab }
import ../page_fixtures { advice, headline, open_puzzle, take_turn, ticks }
import ../rules/fixtures { winning_bite }

with test_tabs

test "a solved puzzle is ticked in every tab, and leads to the next" {
  tab = open_puzzle("One more bite")
  expect headline(tab) == "One more bite: win in 1 turn"
  take_turn(tab, winning_bite)
  expect headline(tab) == "Solved!"
  expect advice(tab) == "Iron Ingrid can't safely reach anything."
  tab.click("Next puzzle")
  expect headline(tab) == "Pass the kettle: win in 1 turn"

  other = open_tab("/")
  other.click("Puzzles")
  expect ticks(other) == ["One more bite"]
}
