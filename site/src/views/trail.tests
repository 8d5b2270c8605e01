import test_tabs { BrowserTab, css }
import ../page_fixtures { look_back_over, press_turn }
import ../rules/fixtures { blunders }

with test_tabs

fn arrows(tab: BrowserTab, kind: Str) -> List<Text> {
  if tab.count(css(".trail.{kind}")) == 0 { return [] }
  ["first", "last"].filter_map(
    which => tab.attribute(css(".trail.{kind} path:{which}-of-type"), "data-squares")
  )
}

test "the turn is drawn on the board, and so is a better one" {
  tab = look_back_over(blunders())
  press_turn(tab, 1)
  expect arrows(tab, "played") == ["2 1 to 1 1", "1 2 to 0 2"]
  expect arrows(tab, "better") == ["2 1 to 1 1", "2 0 to 2 1"]
  expect tab.count(css(".trail text")) == 0

  tab.click("Next")
  expect arrows(tab, "played") == ["0 -1 to -1 -1", "-2 0 to -2 -1"]
  expect arrows(tab, "better").is_empty()

  // Food goes to the square that its eater has shuffled to.
  tab.click("Next")
  expect arrows(tab, "played") == ["1 1 to 2 1", "2 0 to 2 1"]
  expect tab.texts(css(".trail.played text")) == ["eat"]

  press_turn(tab, 9)
  expect tab.count(css(".trail")) == 0
}

test "an arrow lies between its two squares" {
  set_time_limit(120s)
  tab = look_back_over(blunders())
  press_turn(tab, 2)
  for (which, first, second) in [
    ("first", "[x='-150'][y='-150']", "[x='-50'][y='-150']"),
    ("last", "[x='-250'][y='-150']", "[x='-250'][y='-50']"),
  ] {
    arrow = tab.bounding_box(css(".trail path:{which}-of-type"))
    (from, to) = (tab.bounding_box(css(".cloth{first}")), tab.bounding_box(css(".cloth{second}")))
    expect from.x < arrow.x < from.x + from.width and from.y < arrow.y < from.y + from.height
    expect to.x < arrow.x + arrow.width < to.x + to.width
    expect to.y < arrow.y + arrow.height < to.y + to.height
  }
}
