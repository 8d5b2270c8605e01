import test_tabs { BrowserTab, css, wait }
import ../page_fixtures { leaning, look_back_over, open_game, press_turn, slide_the_kettle }
import ../rules/fixtures { blunders }

with test_tabs

// How many degrees the deck's front rail runs downhill to the right.
fn slope(tab: BrowserTab) -> Text {
  corners = tab.attribute(css(".rim.top"), "points") else panic("there's no deck")
  numbers = corners.replace(",", " ").words().list().filter_map(word => word.to_float())
  [_, _, _, _, right_x, right_y, left_x, left_y] = numbers else panic("it needs four corners")
  (((right_y - left_y) / (right_x - left_x)).atan() * 360.0 / tau).to_fixed(1)
}

test "the deck settles with its heavy side down" {
  tab = open_game(leaning, 6)
  expect slope(tab) == "7.2"
  expect tab.attribute(css(".end-on"), "transform") == "translate(4 10) rotate(3.6)"
  expect tab.is_visible("Leaning 12 right and 6 toward the drop")
  expect tab.count(css(".side-view .mood-uneasy")) == 2
  tab.click("Shuffle right")
  wait(6s)
  expect slope(tab) == "10.8"
  expect tab.count(css(".side-view .mood-queasy")) == 2
}

test "it tilts the other ways too" {
  tab = open_game("....... .k..... ...BRs. ..u....", 0)
  expect slope(tab) == "0.6"
  expect tab.attribute(css(".end-on"), "transform") == "translate(4 10) rotate(-1.2)"
  left = open_game("....... ....... sk.BRu.", 0)
  expect slope(left) == "-6.0"
  expect left.is_visible("Leaning 10 left")
}

test "a climber remarks on a turn until the next one begins" {
  tab = open_game(leaning, 0)
  slide_the_kettle(tab)
  expect tab.texts(css(".bubble")) == ["Tea? Come and get it."]
  tab.click("Shuffle toward the drop (unsafe)")
  expect tab.texts(css(".bubble")) == ["Back! Back! BACK!"]
  tab.click("Shuffle left")
  expect tab.count(css(".bubble")) == 0
}

// The bubble is whole, in one piece, and clear of the end-on picture and its label.
fn expect_clear_bubble(tab: BrowserTab) {
  (picture, inset) = (tab.bounding_box(css(".side-view")), tab.bounding_box(css(".inset")))
  (balloon, tail) = (tab.bounding_box(css(".balloon")), tab.bounding_box(css(".bubble path")))
  expect not balloon.overlaps(inset) and not tail.overlaps(inset)
  expect balloon.overlaps(tail)
  expect balloon.x >= picture.x and balloon.x + balloon.width <= picture.x + picture.width
  expect balloon.y >= picture.y
}

test "while looking back, no bubble covers the end-on picture" {
  set_time_limit(120s)
  (width, height) = each((1280, 800), (375, 667))
  tab = look_back_over(blunders())
  tab.resize(width, height)
  tab.set_reduced_motion(true)
  press_turn(tab, 7)
  expect tab.texts(css(".bubble")) == ["Just tidying up."]
  for number in [7, 2, 4, 6, 8, 9] {
    press_turn(tab, number)
    wait(1s)
    expect_clear_bubble(tab)
  }
}

// Red is stranded in each. In the first, a steep tilt lifts Red right up to the corner.
const far_seats: List<Str> = [
  "R...... ....... ....sk. ....Bu. .......",
  "R...... .....u. ...B... ....sk. .......",
  "....... R....u. ...B... ....sk. .......",
  "....... .....u. R..B... ....sk. .......",
  "....... .....u. ...B... R...sk. .......",
  "....... .....u. ...B... ....sk. R......",
  ".R..... .....u. ...B... ....sk. .......",
  "......R .u..... ...B... .ks.... .......",
]

test "the longest remark keeps clear from any seat, in a small picture or a large one" {
  set_time_limit(120s)
  tab = open_game(far_seats[each(0..far_seats.size)], 0)
  expect tab.texts(css(".bubble")) == ["I wasn't hungry anyway."]
  for width in [320, 375, 740, 1280] {
    tab.resize(width, 800)
    expect_clear_bubble(tab)
  }
}

test "a climber glides to their new square" {
  tab = open_game("....... ....... .skBR.u", 0)
  tab.click("Shuffle right")
  wait(6s)

  // Two squares of 58 units, less the deck's swing of 12, and a little for its slope.
  placed = tab.attribute(css(".passenger:has(.red)"), "transform") else panic("Red isn't drawn")
  expect placed.starts_with("translate(404.")
}
