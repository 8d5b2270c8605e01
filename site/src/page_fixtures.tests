import json
import test_tabs { BrowserTab, becomes_true, css, open_blank_tab, open_tab }
import ./rules/fixtures { as_saved, red_to_move }
import ./rules/sitting { Mode, Sitting }
import ./rules/turn { Turn }
import ./words

// Blue weighs 18, and sits in the middle. The point is 12 notches right, and 6 toward the drop.
pub const leaning = """
  .......
  ......k
  .s.BR..
  ....u..
  ..m....
  """

// Opens the page on a saved game, in which it's Red's turn. It's muted, since only a real browser
// has sound, and the simulated one is quicker.
pub fn open_game(rows: Str, straps_out: Size, mode: Mode = :friends) -> BrowserTab {
  open_saved(as_saved(mode, red_to_move(rows, straps_out)))
}

pub fn open_saved(saved: Str) -> BrowserTab {
  tab = open_tab("/")
  tab.store(:session, "breakfast", saved)
  tab.store(:local, "sound", "false")
  tab.reload()
  tab
}

// A touch screen gets larger text and buttons than a narrow window does.
pub fn open_phone(width: Int, height: Int = 740) -> BrowserTab {
  tab = open_blank_tab()
  tab.add_touch_screen()
  tab.resize(width, height)
  tab.visit("/")
  tab
}

pub fn headline(tab: BrowserTab) -> Text { tab.texts(css(".prompt h2")).join("") }
pub fn advice(tab: BrowserTab) -> Text { tab.texts(css(".prompt p")).join("") }

// How far an element's style moves it. A browser leaves out a second value of 0.
pub fn offset(tab: BrowserTab, selector: Str) -> (Int, Int) {
  style = tab.attribute(css(selector), "style") else panic("it has no style")
  numbers = style.words().list().filter_map(word => word.cut('p').0.to_int())
  (numbers[0], numbers.get(1) else 0)
}

// The square that a piece is drawn on.
pub fn drawn_at(tab: BrowserTab, piece: Str) -> (Int, Int) {
  (x, y) = offset(tab, "[data-piece={piece}]")
  (x / 100, y / 100)
}

pub fn click_each(tab: BrowserTab, labels: [Str]) {
  for label in labels { tab.click(label) }
}

pub fn take_turn(tab: BrowserTab, turn: Turn) {
  tab.click("Shuffle {turn.shuffle.words}")
  tab.click("Reach for the {turn.action.thing().name}")
  tab.click(words.command(turn.action))
}

// This turn is safe from `leaning`, and leaves Blue a reply.
pub fn slide_the_kettle(tab: BrowserTab) {
  click_each(tab, ["Shuffle right", "Reach for the kettle", "Slide the kettle left"])
}

// Whether there's a match, and the whole of every match is in a window that's this high.
pub fn is_in_sight(tab: BrowserTab, selector: Str, height: Int) -> Bool {
  boxes = tab.bounding_boxes(css(selector))
  not boxes.is_empty()
    and boxes.all(box => box.height > 0.0 and box.y >= 0.0 and box.y + box.height <= F64(height))
}

pub fn press_each(tab: BrowserTab, keys: Str) {
  for key in keys.words() { tab.press(key) }
}

pub fn look_back_over(played: Sitting) -> BrowserTab {
  tab = open_saved(json.encode(played))
  tab.set_frame_rate(4)
  tab.click("Look back")
  wait_for_verdicts(tab)
  tab
}

pub fn wait_for_verdicts(tab: BrowserTab) {
  expect becomes_true(60s, () => not tab.is_visible("Working out the verdicts…"))
}

// Presses a turn in the list, by its number.
pub fn press_turn(tab: BrowserTab, number: Int) {
  tab.click(css(".turn-list li:nth-child({number}) button"))
}

pub fn moment(tab: BrowserTab) -> Text { tab.texts(css(".commentary h2")).join("") }
