import json
import test_tabs { BoundingBox, BrowserTab, css, open_blank_tab, wait }
import ../page_fixtures { take_turn }
import ../rules/fixtures { played_out }
import ../rules/puzzles { Puzzle }
import ../rules/sitting { Mode, Sitting }
import ../rules/turn { Turn }

with test_tabs

fn open_window(is_touch: Bool) -> BrowserTab {
  tab = open_blank_tab()
  if is_touch { tab.add_touch_screen() }
  tab.store(:local, "sound", "false")
  tab.visit("/")
  tab
}

fn load(tab: BrowserTab, played: Sitting) {
  tab.store(:session, "breakfast", json.encode(played))
  tab.reload()
  tab.set_frame_rate(4)
}

fn overlap(a: BoundingBox, b: BoundingBox) -> Bool {
  a.x < b.x + b.width and b.x < a.x + a.width and a.y < b.y + b.height and b.y < a.y + a.height
}

// From the opening of "Daily bread", this lets Blue win at once.
const losing_turn = Turn { shuffle: :right, action: :slide(:loaf, :drop) }

test "a winning reply puts neither Try again nor Play again where Undo was" {
  set_time_limit(120s)
  (mode, onward) =
    each((Mode.puzzle(:daily_bread), "Try again"), (Mode.versus(:mabel), "Play again"))
  (width, height) = each((1920, 1080), (1280, 800), (1024, 768), (375, 667))
  tab = open_window(width == 375)
  tab.resize(width, height)
  load(tab, played_out(mode, Puzzle.daily_bread.game(), []))
  take_turn(tab, losing_turn)
  undo = tab.bounding_box("Undo")
  wait(3s)
  expect page_fixtures.headline(tab).ends_with(" wins breakfast")
  expect not overlap(tab.bounding_box(onward), undo)
}
