import test_tabs { css, open_tab }

test "the page opens on a laid platform" with test_tabs {
  tab = open_tab("/")
  expect tab.texts(css(".piece .weight"))
    == ["5", "4", "3", "4", "3", "3", "2", "2", "1", "1", "6", "6"]
}

test "muting is remembered" with test_tabs {
  tab = open_tab("/")
  tab.click("Mute")
  tab.reload()
  expect tab.is_visible("Unmute")
}
