// The browser's Back can return to a page whose game a later visit has changed.
import json
import random
import test_tabs { BrowserTab, css, wait }
import ./page_fixtures { click_each, draw_few_frames, open_sitting, take_turn, wait_for_verdicts }
import ./rules/cargo { Climber }
import ./rules/deal { Pace }
import ./rules/fixtures { blameless_loss, random_sitting }
import ./rules/sitting { Sitting }

with test_tabs

// test/back.mjs presses the real button. Here the page doesn't hear of a write to the session, but
// it reads its save again after any other write under the same key.
fn come_back_to(tab: BrowserTab, newer: Sitting) {
  tab.store(:session, "breakfast", json.encode(newer))
  tab.store(:local, "breakfast", "changed")
}

type Moment =
  | pointing
  | shuffled
  | holding
  | refused
  | awaiting_hint
  | hinted
  | rival_thinking
  | rival_shuffled
  | rival_holding
  | feeling_a_try
  | awaiting_verdicts
  | looking_back

// Opens `blameless_loss` before its last two turns, or at its end, and goes on to this moment.
fn open_at(moment: Moment) -> BrowserTab {
  is_over = moment is :feeling_a_try | :awaiting_verdicts | :looking_back
  tab = open_sitting(blameless_loss().rewound(if is_over { 6 } else { 4 }))
  draw_few_frames(tab)
  match moment {
    :pointing => tab.hover("Shuffle left")
    :shuffled => tab.click("Shuffle left")
    :holding => click_each(tab, ["Shuffle left", "Reach for the loaf"])
    :refused => tab.click("Shuffle toward the drop (unsafe)")
    :awaiting_hint | :hinted => tab.click("Hint")
    :rival_thinking | :rival_shuffled | :rival_holding =>
      take_turn(tab, blameless_loss().steps[4].turn)
    :feeling_a_try => tab.click(css(".inquest button", text: tab.texts(css(".inquest button"))[0]))
    :awaiting_verdicts | :looking_back => tab.click("Look back")
  }

  if moment is :hinted | :rival_shuffled { wait(1s) }
  if moment is :rival_holding { wait(1600ms) }
  if moment is :looking_back { wait_for_verdicts(tab) }
  tab
}

// The words on the page, and the marks that have none.
fn appearance(tab: BrowserTab) -> (Text, List<Int>) {
  marks = [".hinted", ".held", ".preview", ".mood-alarmed", ".square", "button:disabled"]
  (tab.screen(), marks.map(mark => tab.count(css(mark))))
}

test "whatever it was doing, the page comes back as a fresh visit would show the newer game" {
  set_time_limit(120s)
  moment = each(Moment.all)
  var rng = random.new(u32(Int(moment)))
  other = random_sitting(u32(Int(moment)))
  newer = each(blameless_loss().rewound(2), other.rewound(rng.below(other.steps.size)), other)
  tab = open_at(moment)
  come_back_to(tab, newer)
  wait(3s)
  expect tab.stored(:session, "breakfast") == json.encode(newer)
  expect appearance(tab) == appearance(open_sitting(newer))
}

test "an open New game comes back with the newer game's switches" {
  tab = open_sitting(random_sitting(0))
  tab.click("New game")
  (first, pace) = (each(Climber.all), each(Pace.all))
  come_back_to(tab, Sitting.dealt(:friends, first, pace, 1))
  expect tab.is_checked("Blue goes first") == (first == :blue)
  expect tab.is_checked("Quick breakfast") == (pace == :quick)
}
