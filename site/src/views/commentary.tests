import test_tabs { BrowserTab, css, wait }
import ../page_fixtures {
  draw_few_frames, is_in_sight, load, look_back_over, moment, open_look_back, open_phone,
  open_sitting, press_turn, wait_for_verdicts,
}
import ../rules/fixtures { blameless_loss, blunders, random_sitting }

with test_tabs

fn badges(tab: BrowserTab, within: Str) -> Text { tab.texts(css("{within} .badge")).join(", ") }

test "it opens at the loser's last slip, and gives each turn's verdict, marks and better turn" {
  tab = look_back_over(blunders())
  expect moment(tab) == "Turn 7 of 8: Red" and tab.count(css(".notice")) == 0
  for at, (played, verdict, better) in [
    (
      "shuffle left, slide the saucepan left",
      "a win in 3, missed win",
      "shuffle left, slide the loaf toward the drop",
    ),
    ("shuffle left, slide the cheese toward the wall", "no win in sight", ""),
    (
      "shuffle right, eat the loaf",
      "a win in 1, missed win",
      "shuffle toward the wall, slide the skillet right",
    ),
    ("shuffle toward the wall, slide the cheese left", "no win in sight", ""),
    (
      "shuffle right, slide the doughnut left",
      "no win in sight, slip",
      "shuffle toward the drop, slide the doughnut toward the wall",
    ),
    (
      "shuffle right, slide the skillet left",
      "a win in 1, missed win, slip",
      "shuffle left, slide the cheese toward the wall",
    ),
    (
      "shuffle toward the drop, eat the doughnut",
      "a win in 3, missed win, slip",
      "shuffle left, slide the doughnut right",
    ),
    ("shuffle left, slide the skillet right", "a win in 1", ""),
  ] {
    press_turn(tab, at + 1)
    expect badges(tab, ".commentary") == verdict
    expect badges(tab, ".turn-list li:nth-child({at + 1})") == verdict
    expect tab.texts(css("p.played")) == ["Played: {played}"]
    expect tab.texts(css("p.better")).join("") == if better == "" { "" } else { "Better: {better}" }
  }

  tab.click("Next")
  expect tab.count(css(".commentary .badge, p.played, p.better")) == 0
}

test "with no slip it says so, and opens where the winner first had a win in sight" {
  tab = look_back_over(blameless_loss())
  expect moment(tab) == "Turn 4 of 6: Steady Mabel"
  expect tab.texts(css(".notice")) == ["Found no slip by the loser."]
  expect tab.texts(css(".turn-list .badge")) == [
    "no win in sight", "no win in sight", "no win in sight", "a win in 3", "no win in sight",
    "a win in 1",
  ]
}

test "while it's working it says so, answers presses and keeps to the turn that was chosen" {
  tab = open_sitting(blameless_loss())
  tab.click("Look back")
  expect moment(tab) == "The final position"
  if each(true, false) { press_turn(tab, 6) } else { tab.press("left") }
  expect tab.texts(css(".notice")) == ["Working out the verdicts…"]
  always(() => moment(tab) == "Turn 6 of 6: Steady Mabel", () => wait_for_verdicts(tab))
  expect badges(tab, ".commentary") == "a win in 1"

  // The choice isn't kept for the next time.
  tab.click("Done")
  open_look_back(tab)
  expect moment(tab) == "Turn 4 of 6: Steady Mabel"
}

test "verdicts that come after Done don't bring the look back again" {
  tab = open_sitting(blameless_loss())
  tab.click("Look back")
  expect tab.is_visible("Working out the verdicts…")
  tab.click("Done")
  always(() => tab.count(css(".commentary")) == 0, () => wait(2s))
}

test "on a phone, the board and the stepping buttons are in sight together at every turn" {
  set_time_limit(120s)
  played = each(blunders(), blameless_loss())
  tab = open_phone(375, height: 667)
  load(tab, played)
  draw_few_frames(tab)
  open_look_back(tab)
  next = tab.bounding_box("Next")
  for number in 1..=played.steps.size + 1 {
    press_turn(tab, number)
    for part in [".board", ".commentary", ".room", ".side-view"] {
      expect is_in_sight(tab, part, 667)
    }

    expect tab.bounding_box("Next") == next
  }
}

test "nothing spills sideways while looking back" {
  set_time_limit(120s)
  tab = open_phone(each(320, 740))
  load(tab, blunders())
  open_look_back(tab)
  expect tab.is_visible("Play on from here")
  expect not tab.overflows_horizontally(css("html, .stepper, .commentary, .turn-list ol"))
}

test "in a wide window, a long list follows the keys and leaves the board in sight" {
  set_time_limit(120s)
  played = random_sitting(1720)
  expect played.steps.size == 26
  tab = look_back_over(played)
  tab.resize(1280, 720)
  press_turn(tab, 2)
  tab.click("Previous")
  for _ in played.steps {
    tab.press("right")
    expect is_in_sight(tab, "[aria-current], .board, .stepper", 720)
  }

  expect moment(tab) == "The final position"
}
