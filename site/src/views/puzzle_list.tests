import test_tabs { css, open_tab, wait }
import ../page_fixtures {
  advice, ask_for_hint, buttons_for, click_each, follow_hint, headline, open_position, open_puzzle,
  take_turn, ticks,
}
import ../rules/fixtures { blameless_loss, blue_to_bite, winning_bite }
import ../rules/rivals { Rival }

with test_tabs

test "a solved puzzle is ticked in every tab, and leads to the next" {
  tab = open_puzzle("One more bite")
  expect headline(tab) == "One more bite: win in 1 turn"
  take_turn(tab, winning_bite)
  expect headline(tab) == "Solved!"
  expect advice(tab) == "Iron Ingrid can't safely reach anything."
  tab.click("Next puzzle")
  expect headline(tab) == "Pass the kettle: win in 1 turn"

  other = open_tab("/")
  other.click("Puzzles")
  expect ticks(other) == ["One more bite"]
}

test "a puzzle counts down the turns that are left" {
  set_time_limit(120s)
  tab = open_puzzle("Hard cheese")
  expect headline(tab) == "Hard cheese: win in 2 turns"
  click_each(tab, ["Shuffle right", "Reach for the cheese", "Eat the cheese"])
  wait(3s)
  expect headline(tab) == "Hard cheese: win in 1 turn"
}

test "running out of a puzzle's turns isn't a loss" {
  set_time_limit(120s)
  tab = open_puzzle("First light")
  click_each(tab, ["Shuffle left", "Reach for the kettle", "Slide the kettle left"])
  wait(3s)
  expect headline(tab) == "She got away. Play on?"
  expect tab.count(css(".choice")) > 0
  tab.click("Try again")
  expect headline(tab) == "First light: win in 1 turn"
}

test "a win marks just that rival as beaten" {
  tab = open_position(Puzzle.one_more_bite.game(), mode: :versus(:mabel))
  take_turn(tab, winning_bite)
  expect headline(tab) == "Breakfast is yours!"
  tab.click("New game")
  expect ticks(tab) == ["Steady Mabel"]
}

// Hints that saw only three turns ahead would begin "Daily bread" wrongly.
test "following the hints solves a puzzle" {
  set_time_limit(120s)
  (title, turns) = each(("Hard cheese", 2), ("Daily bread", 3))
  tab = open_puzzle(title)
  for taken in 0..turns {
    expect tab.count(css(".hinted")) == 0
    ask_for_hint(tab)
    expect advice(tab).starts_with("Hint: shuffle ")
    expect advice(tab).ends_with(", for a win in {turns - taken}.")
    follow_hint(tab)
  }

  expect headline(tab) == "Solved!"
}

test "a hint names the win that it begins, and only then" {
  set_time_limit(120s)
  tab = open_puzzle("Daily bread")
  ask_for_hint(tab)
  expect advice(tab) == "Hint: shuffle left. Slide the loaf toward the drop, for a win in 3."

  other = open_position(blameless_loss().opening())
  ask_for_hint(other)
  expect advice(other).starts_with("Hint: shuffle ") and not advice(other).contains("win")
}

test "a hint that comes after the turn has been taken is dropped" {
  set_time_limit(120s)
  tab = open_puzzle("Hard cheese")
  click_each(tab, ["Hint", "Shuffle right", "Reach for the cheese", "Eat the cheese"])
  wait(3s)
  expect advice(tab).starts_with("Shuffle one square")
}

test "neither a loss nor a win between friends goes in the logbook" {
  tab = open_position(Puzzle.one_more_bite.game())
  take_turn(tab, winning_bite)
  expect headline(tab) == "Red wins breakfast"

  other = open_position(blue_to_bite(), mode: :versus(:doug))
  wait(3s)
  expect headline(other) == "Dozy Doug wins breakfast"
  expect other.stored(:local, "logbook") is none

  won = open_position(Puzzle.one_more_bite.game(), mode: :versus(:doug))
  take_turn(won, winning_bite)
  expect won.stored(:local, "logbook") == `{"conquered":[{"versus":"doug"}]}`
}

test "tabs that are open together each add their win, once" {
  tabs = [Rival.doug, :ingrid, :doug].map(
    rival => open_position(Puzzle.one_more_bite.game(), mode: :versus(rival))
  )
  for label in buttons_for(winning_bite) {
    for tab in tabs { tab.click(label) }
  }

  expect tabs[0].stored(:local, "logbook")
    == `{"conquered":[{"versus":"doug"},{"versus":"ingrid"}]}`
}
