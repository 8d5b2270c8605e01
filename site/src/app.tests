import test_tabs { css, open_tab }
import ./page_fixtures { leaning, open_game }

test "the page opens on a laid platform" with test_tabs {
  tab = open_tab("/")
  expect tab.texts(css(".piece .weight"))
    == ["5", "4", "3", "4", "3", "3", "2", "2", "1", "1", "6", "6"]
}

test "muting is remembered" with test_tabs {
  tab = open_tab("/")
  tab.click("Mute")
  tab.reload()
  expect tab.is_visible("Unmute")
}

test "it fits a small screen, and the board stays put as the advice changes" with test_tabs {
  tab = open_game(leaning, 6)
  tab.resize(each(360, 800), 900)
  board = tab.bounding_box(css(".board"))
  for label in ["Shuffle right", "Reach for the saucepan", "Slide the saucepan right (unsafe)"] {
    tab.click(label)
    expect tab.bounding_box(css(".board")) == board
    expect not tab.overflows_horizontally(css("html"))
  }
}
