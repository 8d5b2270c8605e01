import test_tabs { css, wait }
import ./page_fixtures { advice, open_puzzle }

with test_tabs

test "a hint is put aside during another shuffle, and returns when that's taken back" {
  set_time_limit(120s)
  hinted = "Hint: shuffle right. Eat the cheese, for a win in 2."
  tab = open_puzzle("Hard cheese")
  tab.press("h")
  wait(100ms)
  expect advice(tab) == hinted
  tab.click("Shuffle toward the wall")
  expect advice(tab) == "Now pick something in reach, to eat or to slide."
  expect tab.count(css(".hinted")) == 0
  tab.click("Shuffle back")
  expect advice(tab) == hinted
  expect tab.attribute(css(".hinted"), "aria-label") == "Shuffle right"
}
