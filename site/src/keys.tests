import test_tabs { css, wait }
import ./page_fixtures {
  advice, draw_few_frames, headline, leaning, open_game, open_puzzle, press_each,
}

with test_tabs

test "whole turns can be taken by keyboard" {
  tab = open_game(leaning, 0)
  press_each(tab, "right r r r left")
  press_each(tab, "left r r u left r up")
  expect tab.texts(css(".climber p")) == [
    "Shuffled right and slid the kettle left.",
    "Shuffled left and slid the skillet toward the wall.",
  ]
}

test "E eats only food that's held" {
  tab = open_game("....... ....m.. sk.BR.u", 0)
  press_each(tab, "e r right e r e")
  expect headline(tab) == "Red's turn"
  press_each(tab, "r e")
  expect tab.texts(css(".climber.red p")) == ["Shuffled right and ate the melon."]
}

test "a key that's held down does nothing more until it's pressed again" {
  set_time_limit(120s)
  tab = open_puzzle("One more bite")
  tab.key_down("left")
  tab.press("r")
  for _ in 0..3 { tab.key_repeat("left") }
  expect advice(tab) == "Eat the pancakes, or pick a way to slide."
  expect tab.texts(css(".climber.red p")) == ["Hasn't stirred yet."]
  tab.key_up("left")
  tab.press("left")
  expect tab.texts(css(".climber.red p")) == ["Shuffled left and slid the pancakes left."]
}

test "the keys can't move the page's climber" {
  tab = open_game(leaning, 0, mode: :versus(:doug))
  press_each(tab, "right r left left r up")
  expect tab.texts(css(".climber.blue p")) == ["Hasn't stirred yet."]
  expect tab.is_visible("Leaning 13 right and 6 toward the drop")
}

test "no key but Undo's changes anything at any stage of the rival's turn" {
  set_time_limit(120s)
  tab = open_game(leaning, 0, mode: :versus(:doug))
  draw_few_frames(tab)
  press_each(tab, "right r left")

  // The rival is thinking, then has shuffled, and then is holding something.
  for pause in [100ms, 900ms, 600ms] {
    wait(pause)
    before = tab.screen()
    for key in "left right up down r e h".words() {
      tab.press(key)
      expect tab.screen() == before
    }
  }

  expect headline(tab) == "Dozy Doug's turn" and tab.count(css(".thing.held")) == 1
}

test "the keys leave the game alone while the rules are open" {
  tab = open_game(leaning, 0)
  tab.click("Rules")
  tab.press("right")
  tab.click("Let's eat")
  expect tab.is_visible("Leaning 12 right and 6 toward the drop")
}
