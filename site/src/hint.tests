import test_tabs { css, wait }
import ./page_fixtures {
  advice, ask_for_hint, click_each, follow_hint, headline, leaning, open_game, open_position,
  open_puzzle, slide_the_kettle,
}
import ./rules/fixtures { blameless_loss }

with test_tabs

test "a hint is put aside during another shuffle, and returns when that's taken back" {
  set_time_limit(120s)
  hinted = "Hint: shuffle right. Eat the cheese, for a win in 2."
  tab = open_puzzle("Hard cheese")
  tab.press("h")
  wait(100ms)
  expect advice(tab) == hinted
  tab.click("Shuffle toward the wall")
  expect advice(tab) == "Now pick something in reach, to eat or to slide."
  expect tab.count(css(".hinted")) == 0
  tab.click("Shuffle back")
  expect advice(tab) == hinted
  expect tab.attribute(css(".hinted"), "aria-label") == "Shuffle right"
}

// Hints that saw only three turns ahead would begin "Daily bread" wrongly.
test "following the hints solves a puzzle" {
  set_time_limit(120s)
  (title, turns) = each(("Hard cheese", 2), ("Daily bread", 3))
  tab = open_puzzle(title)
  for taken in 0..turns {
    expect tab.count(css(".hinted")) == 0
    ask_for_hint(tab)
    expect advice(tab).starts_with("Hint: shuffle ")
    expect advice(tab).ends_with(", for a win in {turns - taken}.")
    follow_hint(tab)
  }

  expect headline(tab) == "Solved!"
}

test "a hint names the win that it begins, and only then" {
  set_time_limit(120s)
  tab = open_puzzle("Daily bread")
  ask_for_hint(tab)
  expect advice(tab) == "Hint: shuffle left. Slide the loaf toward the drop, for a win in 3."

  other = open_position(blameless_loss().opening())
  ask_for_hint(other)
  expect advice(other).starts_with("Hint: shuffle ") and not advice(other).contains("win")
}

test "a hint that comes after the turn has been taken is dropped" {
  set_time_limit(120s)
  tab = open_puzzle("Hard cheese")
  click_each(tab, ["Hint", "Shuffle right", "Reach for the cheese", "Eat the cheese"])
  wait(3s)
  expect advice(tab).starts_with("Shuffle one square")
}

test "Red's late hint isn't shown to Blue" {
  tab = open_game(leaning, 0)
  tab.click("Hint")
  slide_the_kettle(tab)
  wait(100ms)
  expect advice(tab).starts_with("Shuffle one square")
}
