import test_tabs { css }
import ../page_fixtures { advice, counts, leaning, open_game }

with test_tabs

test "the close-up counts the notches to the green's edges" {
  tab = open_game(leaning, 9)
  expect counts(tab) == ["27 left", "3 right", "18 wall", "6 drop"]
  expect tab.is_visible("The right strap goes next, and takes 3 notches.")
  tab.click("Shuffle right")
  expect tab.texts(css(".room.over")) == ["-3 right"]
}

test "the patch is drawn as it is, and as it will be" {
  tab = open_game(leaning, 9)
  drawing = each(".board", ".gauge")
  expect tab.attribute(css("{drawing} .patch-going"), "d") == "M-15 -12H18V12H-15Z"
  expect tab.attribute(css("{drawing} .patch-outline"), "d") == "M-15 -12H18V12H-15Z"
  expect tab.attribute(css("{drawing} .patch-staying"), "d") == "M-15 -12H15V12H-15Z"
}

test "pointing at a choice shows where the point would go" {
  tab = open_game(leaning, 0)
  tab.hover("Shuffle right")
  expect ["cx", "cy"].filter_map(name => tab.attribute(css(".preview circle"), name)) == ["18", "6"]
  tab.click("Shuffle right")
  expect tab.count(css(".preview")) == 0
}

test "the close-up agrees with the words that refuse a shuffle" {
  tab = open_game(leaning, 13)
  tab.click("The shuffle itself 3 notches past the right edge")
  expect advice(tab) == "Whoa! That would put the balance 3 notches past the right edge."
  expect tab.texts(css(".room.over")) == ["-3 right"]
}

test "after the end, the close-up asks nobody to end a turn" {
  expect open_game(leaning, 9).texts(css(".key")) == [
    "End your turn on the green. Its edge counts.",
    "The right strap goes next, and takes 3 notches.",
  ]
  expect open_game(leaning, 13).texts(css(".key"))
    == ["A turn had to end on the green.", "The right strap was next to go."]
}
