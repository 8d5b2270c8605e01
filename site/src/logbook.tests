import test_tabs { css, open_tab }
import ./page_fixtures { headline, start_puzzle, take_turn, ticks }
import ./rules/fixtures { winning_bite }

with test_tabs

test "a logbook that can't be read starts again empty" {
  set_time_limit(120s)
  tab = open_tab("/")
  tab.store(:local, "logbook", "nonsense")
  tab.reload()
  expect headline(tab) == "Your turn, in red"
  tab.click("Puzzles")
  expect tab.count(css(".tile")) == 9 and ticks(tab) == []
  tab.click("Cancel")
  start_puzzle(tab, "One more bite")
  take_turn(tab, winning_bite)
  tab.reload()
  tab.click("Puzzles")
  expect ticks(tab) == ["One more bite"]
}
