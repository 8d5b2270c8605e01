import test_tabs { css, open_tab, wait }
import ../page_fixtures { advice, click_each, headline, open_puzzle, take_turn, ticks }
import ../rules/fixtures { winning_bite }

with test_tabs

test "a solved puzzle is ticked in every tab, and leads to the next" {
  tab = open_puzzle("One more bite")
  expect headline(tab) == "One more bite: win in 1 turn"
  take_turn(tab, winning_bite)
  expect headline(tab) == "Solved!"
  expect advice(tab) == "Iron Ingrid can't safely reach anything."
  tab.click("Next puzzle")
  expect headline(tab) == "Pass the kettle: win in 1 turn"

  other = open_tab("/")
  other.click("Puzzles")
  expect ticks(other) == ["One more bite"]
}

test "a puzzle counts down the turns that are left" {
  set_time_limit(120s)
  tab = open_puzzle("Hard cheese")
  expect headline(tab) == "Hard cheese: win in 2 turns"
  click_each(tab, ["Shuffle right", "Reach for the cheese", "Eat the cheese"])
  wait(3s)
  expect headline(tab) == "Hard cheese: win in 1 turn"
}

test "running out of a puzzle's turns isn't a loss" {
  set_time_limit(120s)
  tab = open_puzzle("First light")
  click_each(tab, ["Shuffle left", "Reach for the kettle", "Slide the kettle left"])
  wait(3s)
  expect headline(tab) == "She got away. Play on?"
  expect tab.count(css(".choice")) > 0
  tab.click("Try again")
  expect headline(tab) == "First light: win in 1 turn"
}
