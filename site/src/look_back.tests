import json
import test_tabs { BrowserTab, css, wait }
import ./page_fixtures {
  click_each, counts, headline, look_back_over, moment, open_look_back, open_sitting, press_each,
  press_turn, take_turn, ticks,
}
import ./rules/fixtures { blameless_loss, blunders, played_out, winning_bite }
import ./rules/puzzles { Puzzle }

with test_tabs

fn weights(tab: BrowserTab) -> List<Text> {
  tab.texts(css("[data-piece=red] .weight, [data-piece=blue] .weight"))
}

test "the turns are listed from 1, with who did what" {
  tab = look_back_over(blameless_loss())
  expect tab.texts(css(".who"))
    == ["1 You", "2 Steady Mabel", "3 You", "4 Steady Mabel", "5 You", "6 Steady Mabel"]
  expect tab.texts(css(".what")) == [
    "shuffle left, slide the loaf right",
    "shuffle left, slide the pancakes right",
    "shuffle right, slide the saucepan toward the drop",
    "shuffle toward the drop, slide the pancakes right",
    "shuffle left, slide the loaf right",
    "shuffle right, slide the banana left",
    "The final position",
  ]
}

test "looking back shows earlier moments, and changes nothing" {
  set_time_limit(120s)
  tab = look_back_over(blunders())
  always(
    () => tab.stored(:session, "breakfast") == json.encode(blunders()),
    () => {
      press_turn(tab, 5)
      expect weights(tab) == ["9", "12"]
      expect counts(tab) == ["4 left", "20 right", "2 wall", "13 drop"]
      wait(6s)
      before = tab.screen()
      press_each(tab, "u h up down r e")
      wait(1s)
      expect tab.screen() == before
      expect tab.count(css(".square, .inquest, [aria-label=Undo], [aria-label=Hint]")) == 0

      press_each(tab, "left ".repeat(6))
      expect moment(tab) == "Turn 1 of 8: Red" and weights(tab)[0] == "6"
      tab.reload()
    },
  )
  expect headline(tab) == "Blue wins breakfast"
  expect tab.texts(css(".shuffles p")) == [
    "Nothing is in reach from there.",
    "That's off the platform.",
    "Nothing is in reach from there.",
    "That's off the platform.",
  ]
  expect tab.stored(:local, "logbook") is none
}

// All that's drawn of a position, apart from the pieces' places, which only Chromium can read.
fn drawing(tab: BrowserTab) -> List<Text> {
  wait(8s)
  tab.texts(css(".weight, .room, figcaption"))
    + [".board .patch-going", ".gauge .patch-staying"].filter_map(it => tab.attribute(css(it), "d"))
    + [".rim.top", ".side-view .patch"].filter_map(it => tab.attribute(css(it), "points"))
    + [".passenger:has(.red)", ".passenger:has(.blue)"].filter_map(
      it => tab.attribute(css(it), "transform")
    )
}

test "each moment is drawn as it was when it was played" {
  set_time_limit(120s)
  turns = each(0, 3, 8)
  tab = look_back_over(blunders())
  tab.set_reduced_motion(true)
  press_turn(tab, turns + 1)
  then = open_sitting(blunders().rewound(turns))
  expect drawing(tab) == drawing(then)
  expect tab.texts(css(".climber")) == then.texts(css(".climber"))
}

test "stepping stops at the opening and at the final position" {
  tab = look_back_over(blunders())
  press_turn(tab, 2)
  tab.click("Previous")
  expect moment(tab) == "Turn 1 of 8: Red" and tab.is_disabled("Previous")
  press_each(tab, "left right")
  expect moment(tab) == "Turn 2 of 8: Blue"
  for _ in 0..7 { tab.click("Next") }
  expect moment(tab) == "The final position" and tab.is_disabled("Next")
  press_each(tab, "right left")
  expect moment(tab) == "Turn 8 of 8: Blue"
  expect tab.texts(css("[aria-current] .who")) == ["8 Blue"]
}

test "Done and Escape bring back the finished game" {
  tab = open_sitting(blunders())
  finished = tab.screen()
  tab.click("Look back")
  press_turn(tab, 3)
  if each(true, false) { tab.click("Done") } else { tab.press("escape") }
  expect tab.screen() == finished
}

test "Escape closes a dialog without ending the look back, and another game ends it" {
  tab = look_back_over(blunders())
  press_turn(tab, 3)
  tab.click("Rules")
  press_each(tab, "left escape")
  expect moment(tab) == "Turn 3 of 8: Red" and tab.count(css("dialog")) == 0
  click_each(tab, ["New game", "A friend"])
  wait(1s)
  expect headline(tab) == "Red's turn" and tab.is_visible("Dead level")
  expect tab.count(css(".turn-list")) == 0 and not tab.is_visible("Look back")
}

test "a rival doesn't take a turn that's being looked at" {
  tab = look_back_over(blameless_loss())
  press_turn(tab, 4)
  lean = tab.texts(css("figcaption"))
  always(() => tab.texts(css("figcaption")) == lean, () => wait(5s))
  expect moment(tab) == "Turn 4 of 6: Steady Mabel"
  expect tab.stored(:session, "breakfast") == json.encode(blameless_loss())
}

test "a try that's being acted out doesn't follow into the look back" {
  tab = open_sitting(blameless_loss())
  tab.click(css(".inquest button", text: tab.texts(css(".inquest button"))[0]))
  expect tab.count(css(".mood-alarmed")) == 4
  tab.click("Look back")
  expect tab.count(css(".mood-alarmed, .preview")) == 0
}

test "a game that was over before it began has only its final position" {
  tab = look_back_over(played_out(:friends, blunders().game, []))
  press_each(tab, "left right")
  expect moment(tab) == "The final position"
  expect tab.is_disabled("Previous") and tab.is_disabled("Next")
}

test "playing on drops the later turns, and the same game goes on" {
  set_time_limit(120s)
  tab = look_back_over(blunders())
  press_turn(tab, 5)
  tab.click("Play on from here")
  for _ in 0..2 {
    expect headline(tab) == "Red's turn" and weights(tab) == ["9", "12"]
    expect counts(tab) == ["4 left", "20 right", "2 wall", "13 drop"]
    expect tab.stored(:session, "breakfast") == json.encode(blunders().rewound(4))
    tab.reload()
  }

  tab.click("Undo")
  expect tab.stored(:session, "breakfast") == json.encode(blunders().rewound(3))
  for taken in blunders().steps[3..] { take_turn(tab, taken.turn) }
  open_look_back(tab)
  expect tab.count(css(".who")) == 8 and moment(tab) == "Turn 7 of 8: Red"
  expect tab.screen() == look_back_over(blunders()).screen()
}

test "playing on is offered just before a person's turns, and the same rival answers" {
  set_time_limit(120s)
  tab = look_back_over(blameless_loss())
  for number in 1..=7 {
    press_turn(tab, number)
    expect tab.is_visible("Play on from here") == (number is 1 | 3 | 5)
  }

  press_turn(tab, 5)
  tab.click("Play on from here")
  take_turn(tab, blameless_loss().steps[4].turn)
  wait(3s)
  expect headline(tab) == "Steady Mabel wins breakfast"
}

test "playing on in a solved puzzle keeps its tick" {
  tab = open_sitting(Sitting.of_puzzle(:one_more_bite))
  take_turn(tab, winning_bite)
  open_look_back(tab)
  expect tab.texts(css(".who, .turn-list .badge")) == ["1 You", "a win in 1"]
  tab.click("Play on from here")
  expect headline(tab) == "One more bite: win in 1 turn" and tab.is_disabled("Undo")
  tab.click("Puzzles")
  expect ticks(tab) == ["One more bite"]
}

test "looking back at a win earns no tick, but a win after playing on does" {
  tab = look_back_over(played_out(:versus(:doug), Puzzle.one_more_bite.game(), [winning_bite]))
  press_each(tab, "right left")
  tab.click("Play on from here")
  expect tab.stored(:local, "logbook") is none
  take_turn(tab, winning_bite)
  expect tab.stored(:local, "logbook") == `{"conquered":[{"versus":"doug"}]}`
}

test "clicking at random from a look back breaks nothing" {
  set_time_limit(120s)
  look_back_over(each(blunders(), blameless_loss())).run_random_steps(40)
}
