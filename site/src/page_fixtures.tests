// What the page tests share: ways to open the page, to play on it and to read it.
import json
import test_tabs { BrowserTab, becomes_true, css, open_blank_tab, open_tab, wait }
import ./rules/fixtures { played_out, red_to_move }
import ./rules/game { Game }
import ./rules/sitting { Mode, Sitting }
import ./rules/turn { Turn }
import ./words

// Blue weighs 18, and sits in the middle. The point is 12 notches right, and 6 toward the drop.
pub const leaning = """
  .......
  ......k
  .s.BR..
  ....u..
  ..m....
  """

// Opening the page

// Opens the page on a game from a diagram, in which it's Red's turn.
pub fn open_game(rows: Str, straps_out: Size, mode: Mode = :friends) -> BrowserTab {
  open_position(red_to_move(rows, straps_out), mode: mode)
}

pub fn open_position(position: Game, mode: Mode = :friends) -> BrowserTab {
  open_sitting(played_out(mode, position, []))
}

pub fn open_sitting(played: Sitting) -> BrowserTab {
  tab = open_tab("/")
  load(tab, played)
  tab
}

// Opens the page as on a first visit, with its sound on, and chooses a puzzle.
pub fn open_puzzle(title: Str) -> BrowserTab {
  tab = open_tab("/")
  start_puzzle(tab, title)
  tab
}

pub fn open_window(width: Int, height: Int, is_touch: Bool = false) -> BrowserTab {
  tab = open_blank_tab()
  if is_touch { tab.add_touch_screen() }
  tab.resize(width, height)
  tab.visit("/")
  tab
}

// A touch screen gets larger text and buttons than a narrow window does.
pub fn open_phone(width: Int, height: Int = 740) -> BrowserTab {
  open_window(width, height, is_touch: true)
}

// Saves a game, and reloads the page on it. It's muted, since only a real browser has sound, and
// the simulated one is quicker.
pub fn load(tab: BrowserTab, played: Sitting) {
  tab.store(:session, "breakfast", json.encode(played))
  tab.store(:local, "sound", "false")
  tab.reload()
}

pub fn fill_logbook(tab: BrowserTab, wins: List<Mode>) {
  tab.store(:local, "logbook", "\{\"conquered\":{json.encode(wins)}\}")
}

// A wait skips from timer to timer, but has to draw each frame of the side view's swing. With fewer
// frames a long test is much quicker, though the swing then takes longer to settle.
pub fn draw_few_frames(tab: BrowserTab) { tab.set_frame_rate(4) }

// Playing

pub fn click_each(tab: BrowserTab, labels: [Str]) {
  for label in labels { tab.click(label) }
}

pub fn press_each(tab: BrowserTab, keys: Str) {
  for key in keys.words() { tab.press(key) }
}

pub fn start_puzzle(tab: BrowserTab, title: Str) {
  click_each(tab, ["Puzzles", css(".tile strong", text: title)])
}

// The three buttons that make up a turn.
pub fn buttons_for(turn: Turn) -> List<Text> {
  [
    "Shuffle {turn.shuffle.words}",
    "Reach for the {turn.action.thing().name}",
    words.command(turn.action),
  ]
}

pub fn take_turn(tab: BrowserTab, turn: Turn) { click_each(tab, buttons_for(turn)) }

// This turn is safe from `leaning`, and leaves Blue a reply.
pub fn slide_the_kettle(tab: BrowserTab) {
  click_each(tab, ["Shuffle right", "Reach for the kettle", "Slide the kettle left"])
}

pub fn ask_for_hint(tab: BrowserTab) {
  tab.click("Hint")
  wait(100ms)
}

// Takes the turn that's marked on the board, and waits for any reply.
pub fn follow_hint(tab: BrowserTab) {
  for _ in 0..3 { tab.click(css(".hinted")) }
  wait(2s)
}

// Looking back

pub fn look_back_over(played: Sitting) -> BrowserTab {
  tab = open_sitting(played)
  draw_few_frames(tab)
  open_look_back(tab)
  tab
}

pub fn open_look_back(tab: BrowserTab) {
  tab.click("Look back")
  wait_for_verdicts(tab)
}

pub fn wait_for_verdicts(tab: BrowserTab) {
  expect becomes_true(60s, () => not tab.is_visible("Working out the verdicts…"))
}

// Presses a turn in the list, by its number.
pub fn press_turn(tab: BrowserTab, number: Int) {
  tab.click(css(".turn-list li:nth-child({number}) button"))
}

pub fn moment(tab: BrowserTab) -> Text { tab.texts(css(".commentary h2")).join("") }

// Reading the page

pub fn headline(tab: BrowserTab) -> Text { tab.texts(css(".prompt h2")).join("") }
pub fn advice(tab: BrowserTab) -> Text { tab.texts(css(".prompt p")).join("") }

// The close-up's counts of the notches to spare.
pub fn counts(tab: BrowserTab) -> List<Text> { tab.texts(css(".room")) }

// The rivals or the puzzles that are ticked in the open dialog.
pub fn ticks(tab: BrowserTab) -> List<Text> { tab.texts(css(".tile:has(.conquered) strong")) }

// How far an element's style moves it. A browser leaves out a second value of 0.
pub fn offset(tab: BrowserTab, selector: Str) -> (Int, Int) {
  style = tab.attribute(css(selector), "style") else panic("it has no style")
  numbers = style.words().list().filter_map(word => word.cut('p').0.to_int())
  (numbers[0], numbers.get(1) else 0)
}

// The square that a piece is drawn on.
pub fn drawn_at(tab: BrowserTab, piece: Str) -> (Int, Int) {
  (x, y) = offset(tab, "[data-piece={piece}]")
  (x / 100, y / 100)
}

// Whether there's a match, and the whole of every match is in a window that's this high.
pub fn is_in_sight(tab: BrowserTab, selector: Str, height: Int) -> Bool {
  boxes = tab.bounding_boxes(css(selector))
  not boxes.is_empty()
    and boxes.all(box => box.height > 0.0 and box.y >= 0.0 and box.y + box.height <= F64(height))
}
