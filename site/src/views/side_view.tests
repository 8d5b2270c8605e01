import test_tabs { BrowserTab, css, wait }
import ../page_fixtures { leaning, open_game, slide_the_kettle }

with test_tabs

// How many degrees the deck's front rail runs downhill to the right.
fn slope(tab: BrowserTab) -> Text {
  corners = tab.attribute(css(".rim.top"), "points") else panic("there's no deck")
  numbers = corners.replace(",", " ").words().list().filter_map(word => word.to_float())
  [_, _, _, _, right_x, right_y, left_x, left_y] = numbers else panic("it needs four corners")
  (((right_y - left_y) / (right_x - left_x)).atan() * 360.0 / tau).to_fixed(1)
}

test "the deck settles with its heavy side down" {
  tab = open_game(leaning, 6)
  expect slope(tab) == "7.2"
  expect tab.attribute(css(".end-on"), "transform") == "translate(4 10) rotate(3.6)"
  expect tab.is_visible("Leaning 12 right and 6 toward the drop")
  expect tab.count(css(".side-view .mood-uneasy")) == 2
  tab.click("Shuffle right")
  wait(6s)
  expect slope(tab) == "10.8"
  expect tab.count(css(".side-view .mood-queasy")) == 2
}

test "it tilts the other ways too" {
  tab = open_game("....... .k..... ...BRs. ..u....", 0)
  expect slope(tab) == "0.6"
  expect tab.attribute(css(".end-on"), "transform") == "translate(4 10) rotate(-1.2)"
  left = open_game("....... ....... sk.BRu.", 0)
  expect slope(left) == "-6.0"
  expect left.is_visible("Leaning 10 left")
}

test "a climber remarks on a turn until the next one begins" {
  tab = open_game(leaning, 0)
  slide_the_kettle(tab)
  expect tab.texts(css(".bubble")) == ["Tea? Come and get it."]
  tab.click("Shuffle toward the drop (unsafe)")
  expect tab.texts(css(".bubble")) == ["Back! Back! BACK!"]
  tab.click("Shuffle left")
  expect tab.count(css(".bubble")) == 0
}

test "a climber glides to their new square" {
  tab = open_game("....... ....... .skBR.u", 0)
  tab.click("Shuffle right")
  wait(6s)

  // Two squares of 58 units, less the deck's swing of 12, and a little for its slope.
  placed = tab.attribute(css(".passenger:has(.red)"), "transform") else panic("Red isn't drawn")
  expect placed.starts_with("translate(404.")
}
