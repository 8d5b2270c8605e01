import json
import test_tabs { BrowserTab, css, wait }
import ../page_fixtures {
  click_each, counts, draw_few_frames, fill_logbook, headline, is_in_sight, leaning, moment,
  open_game, open_look_back, open_phone, press_turn, start_puzzle, take_turn, ticks,
}
import ../rules/search
import ../rules/sitting { Mode, Sitting }

with test_tabs

const quick_counts: List<Text> = ["12 left", "15 right", "9 wall", "9 drop"]
const full_counts: List<Text> = ["21 left", "24 right", "18 wall", "18 drop"]

fn saved_in(tab: BrowserTab) -> Sitting {
  json.decode<Sitting>(tab.stored(:session, "breakfast") else panic("nothing was saved"))
}

// Opens the page on a full game, and presses these in the New game dialog.
fn open_new_game(labels: [Str]) -> BrowserTab {
  tab = open_game(leaning, 0)
  draw_few_frames(tab)
  tab.click("New game")
  click_each(tab, labels)
  tab
}

// Takes the people's turns, and waits for a rival's.
fn play_to_the_end(tab: BrowserTab) {
  loop {
    saved = saved_in(tab)
    turn = search.choose(saved.game, 3) else return
    if saved.is_person(saved.game.mover) { take_turn(tab, turn) } else { wait(3s) }
  }
}

test "a quick game between friends begins like any other, on a smaller patch" {
  is_on = each(true, false)
  tab = open_new_game([])
  if is_on { tab.click("Quick breakfast") }
  tab.click("A friend")
  expect headline(tab) == "Red's turn" and tab.is_disabled("Undo")
  expect tab.texts(css(".climber span")) == ["weight 6", "weight 6"]
  expect counts(tab) == if is_on { quick_counts } else { full_counts }
  expect tab.is_visible("The left strap goes next, and takes 3 notches.")
}

test "a rival can begin a quick game, and a reload keeps it quick" {
  set_time_limit(120s)
  tab = open_new_game(["Quick breakfast", "Blue goes first", Rival.all[each(0..3)].title])
  wait(3s)
  expect headline(tab) == "Your turn, in red" and tab.is_disabled("Undo")
  expect tab.is_visible("The right strap goes next, and takes 3 notches.")
  notches = counts(tab).filter_map(count => count.cut(' ').0.to_int())
  expect (notches[0] + notches[1], notches[2] + notches[3]) == (24, 18)

  before = (tab.screen(), saved_in(tab))
  tab.reload()
  expect (tab.screen(), saved_in(tab)) == before
  tab.click("New game")
  expect tab.is_checked("Quick breakfast") and tab.is_checked("Blue goes first")
}

test "Look back, Play on from here and Play again keep to a quick game's opening" {
  set_time_limit(120s)
  tab = open_new_game(["Quick breakfast", "A friend"])
  dealt = saved_in(tab)
  play_to_the_end(tab)
  turns = saved_in(tab).steps.size
  open_look_back(tab)
  expect tab.count(css(".who")) == turns and tab.texts(css(".who"))[..2] == ["1 Red", "2 Blue"]
  press_turn(tab, 1)
  expect moment(tab) == "Turn 1 of {turns}: Red" and counts(tab) == quick_counts

  tab.click("Play on from here")
  expect saved_in(tab) == dealt and counts(tab) == quick_counts and tab.is_disabled("Undo")
  play_to_the_end(tab)
  tab.click("Play again")
  expect saved_in(tab).game.layout != dealt.game.layout and counts(tab) == quick_counts
}

test "Undo reaches back to a quick game's opening, and no further" {
  set_time_limit(120s)
  tab = open_new_game(["Quick breakfast", "A friend"])
  dealt = saved_in(tab)
  play_to_the_end(tab)
  for _ in 0..saved_in(tab).steps.size { tab.click("Undo") }
  expect saved_in(tab) == dealt and tab.is_disabled("Undo")
}

test "a full game is still full once twelve straps are out, and so is the next" {
  set_time_limit(120s)
  tab = open_new_game(["A friend"])
  play_to_the_end(tab)
  expect saved_in(tab).game.straps_out > 12
  tab.click("New game")
  expect not tab.is_checked("Quick breakfast")

  // A switch does nothing to the game on the page, and Cancel forgets it.
  click_each(tab, ["Quick breakfast", "Cancel", "Play again", "New game"])
  expect counts(tab) == full_counts and not tab.is_checked("Quick breakfast")
}

test "a puzzle with twelve straps out isn't a quick game" {
  tab = open_new_game(["Quick breakfast", "A friend"])
  start_puzzle(tab, "Out of the pan")
  tab.click("New game")
  expect not tab.is_checked("Quick breakfast")
  tab.click("Dozy Doug")
  expect counts(tab) == full_counts
}

test "beating a rival in a quick game earns the same tick" {
  set_time_limit(120s)
  tab = open_new_game(["Quick breakfast", "Dozy Doug"])
  expect tab.stored(:local, "logbook") is none
  play_to_the_end(tab)
  expect headline(tab) == "Breakfast is yours!"
  expect tab.stored(:local, "logbook") == `{"conquered":[{"versus":"doug"}]}`
  tab.click("New game")
  for is_on in [true, false] {
    expect tab.is_checked("Quick breakfast") == is_on
    expect ticks(tab) == ["Dozy Doug"]
    tab.click("Quick breakfast")
  }
}

test "Rules tells of a quick breakfast" {
  tab = open_new_game(["Cancel", "Rules"])
  expect tab.has_text(css("dialog"), "Quick breakfast, under New game, starts with twelve straps")
}

// The ticks make the tiles as large as they get.
fn open_dialog_on_phone(width: Int) -> BrowserTab {
  tab = open_phone(width, height: 667)
  fill_logbook(tab, Rival.all.map(rival => Mode.versus(rival)))
  tab.click("New game")
  expect tab.count(css(".tile")) == 4 and tab.count(css("dialog label")) == 2
  tab
}

test "on a phone, the opponents, both switches and Cancel are in sight together" {
  set_time_limit(120s)
  tab = open_dialog_on_phone(375)
  expect is_in_sight(tab, "dialog, .tile, dialog label, footer button", 667)
  (frame, footer) = (tab.bounding_box(css("dialog")), tab.bounding_box(css("dialog footer")))
  expect footer.y + footer.height <= frame.y + frame.height
}

test "on a phone, nothing in the dialog spills sideways" {
  set_time_limit(120s)
  tab = open_dialog_on_phone(each(375, 320))
  expect not tab.overflows_horizontally(css("html, dialog, footer, .tile"))
}
