import test_tabs { css, wait }
import ../page_fixtures { advice, headline, open_game }

with test_tabs

// The point is at (12, -6). With 10 straps out, the patch reaches 15 to the right, and will reach
// only 9 toward the wall.
const cornered = """
  .......
  ...m..k
  s..BR..
  ....u..
  """

test "a loss lists every shuffle and action, and why it fails" {
  tab = open_game(cornered, 10, mode: :versus(:ingrid))
  expect headline(tab) == "Iron Ingrid wins breakfast"
  expect advice(tab) == "You can't safely reach anything."
  expect tab.texts(css(".shuffle-left p, .shuffle-drop p")) == ["That square is taken."; 2]
  expect tab.texts(css(".shuffle-right button")) == ["The shuffle itself 3 right"]
  expect tab.texts(css(".shuffle-wall button")) == [
    "Eat the melon 3 wall",
    "Slide the melon left 3 wall",
    "Slide the melon toward the wall 7 wall",
  ]
}

test "a try is acted out, and changes nothing" {
  tab = open_game(cornered, 10)
  tab.click("Slide the melon toward the wall 7 wall")
  expect tab.is_visible("Leaning 12 right and 16 toward the wall")
  wait(2s)
  expect tab.is_visible("Leaning 12 right and 6 toward the wall")
  tab.click("Play again")
  expect headline(tab) == "Red's turn" and tab.count(css(".inquest")) == 0
}

test "it tells an empty reach from the platform's end" {
  tab = open_game("R...... ....... ...Bksu", 0)
  expect tab.texts(css(".shuffle-left p")) == ["That's off the platform."]
  expect tab.texts(css(".shuffle-right p")) == ["Nothing is in reach from there."]
}

test "a kettle that's jammed in a corner is no way out" {
  tab = open_game("kB..... ....... R.....p ....usl .....cm", 0)
  expect tab.texts(css(".shuffle-wall p")) == ["What's in reach has no room to slide."]
}
