import test_tabs { BrowserTab, css, wait }
import ../page_fixtures {
  ask_for_hint, click_each, counts, draw_few_frames, follow_hint, leaning, open_game, open_position,
  open_puzzle, start_puzzle, take_turn, ticks,
}
import ../rules/puzzles { Puzzle }
import ../rules/turn { Turn }

with test_tabs

fn buttons(tab: BrowserTab) -> List<Text> { tab.texts(css(".prompt button")) }

test "a puzzle counts down the turns that are left" {
  set_time_limit(120s)
  tab = open_puzzle("Hard cheese")
  expect page_fixtures.headline(tab) == "Hard cheese: win in 2 turns"
  click_each(tab, ["Shuffle right", "Reach for the cheese", "Eat the cheese"])
  wait(3s)
  expect page_fixtures.headline(tab) == "Hard cheese: win in 1 turn"
}

test "running out of a puzzle's turns isn't a loss" {
  set_time_limit(120s)
  tab = open_puzzle("First light")
  click_each(tab, ["Shuffle left", "Reach for the kettle", "Slide the kettle left"])
  wait(3s)
  expect page_fixtures.headline(tab) == "She got away. Play on?"
  expect tab.count(css(".choice")) > 0
  tab.click("Try again")
  expect page_fixtures.headline(tab) == "First light: win in 1 turn"
}

test "a puzzle that's won late isn't solved, and offers another try" {
  set_time_limit(120s)
  tab = open_puzzle("Pass the kettle")
  take_turn(tab, Turn { shuffle: :wall, action: :slide(:kettle, :wall) })
  expect page_fixtures.advice(tab) == "Looking for a way to leave you stranded…"
  wait(3s)
  expect tab.texts(css(".climber.blue p"))
    == ["Shuffled right and slid the banana toward the drop."]
  take_turn(tab, Turn { shuffle: :drop, action: :eat(:loaf) })
  expect page_fixtures.headline(tab) == "A win, but there's a quicker one"
  expect buttons(tab) == ["Try again", "Look back", "Undo"]
  tab.click("Puzzles")
  expect tab.count(css(".tile")) == 9 and ticks(tab) == []
}

test "the last puzzle leads to a full game against Ingrid, whatever game came before" {
  set_time_limit(120s)
  tab = open_game(leaning, 0)
  draw_few_frames(tab)
  click_each(tab, ["New game", "Quick breakfast", "Blue goes first", "A friend"])
  expect page_fixtures.headline(tab) == "Blue's turn"
  start_puzzle(tab, "Boiling point")
  for _ in 0..3 {
    ask_for_hint(tab)
    follow_hint(tab)
  }

  expect buttons(tab) == ["Play Ingrid", "Look back", "Undo"]
  tab.click("Play Ingrid")
  expect tab.texts(css(".climber h2")) == ["You", "Iron Ingrid"]
  expect page_fixtures.headline(tab) == "Your turn, in red"
  expect counts(tab) == ["21 left", "24 right", "18 wall", "18 drop"]
}

test "the advice says what can be done with the thing that's held" {
  set_time_limit(120s)
  tab = open_puzzle("Hard cheese")
  click_each(tab, ["Shuffle toward the drop", "Reach for the skillet"])
  expect page_fixtures.advice(tab)
    == "There's nothing safe to do with the skillet. Pick something else."
  tab.click("Reach for the loaf")
  expect page_fixtures.advice(tab) == "Eat the loaf, or pick a way to slide."
}

test "the advice is to shuffle back when nothing in reach is safe" {
  tab = open_position(Puzzle.boiling_point.game())
  take_turn(tab, Turn { shuffle: :wall, action: :slide(:kettle, :wall) })
  tab.click("Shuffle left (dead end)")
  expect page_fixtures.advice(tab) == "Nothing can be done safely from here. Shuffle back."
}
