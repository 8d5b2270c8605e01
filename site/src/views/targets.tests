import test_tabs { BrowserTab, css, wait }
import ../page_fixtures {
  buttons_for, click_each, open_game, open_phone, open_position, start_puzzle,
}
import ../rules/fixtures { random_game, winning_bite }
import ../rules/grid { Direction }
import ../rules/turn { Turn }

with test_tabs

fn has_button(tab: BrowserTab, label: Str) -> Bool {
  tab.count(css(".square[aria-label='{label}']:enabled")) == 1
}

// Every turn that can be put together from buttons that carry no warning.
fn offered_turns(tab: BrowserTab) -> List<Turn> {
  var turns = List<Turn>()
  for shuffle in Direction.all {
    if not has_button(tab, "Shuffle {shuffle.words}") { continue }
    tab.click("Shuffle {shuffle.words}")
    for thing in Thing.all {
      if not has_button(tab, "Reach for the {thing.name}") { continue }
      tab.click("Reach for the {thing.name}")
      if has_button(tab, "Eat the {thing.name}") {
        turns.push(Turn { shuffle, action: :eat(thing) })
      }

      for way in Direction.all {
        if has_button(tab, "Slide the {thing.name} {way.words}") {
          turns.push(Turn { shuffle, action: :slide(thing, way) })
        }
      }
    }

    tab.click("Undo")
  }

  turns
}

// A climber whose only safe turn had no button could neither move nor lose.
test "early and late in a random game, the board offers just the safe turns" {
  set_time_limit(120s)
  positions = random_game(u32(each(0..4)))
  position = positions[each(1, positions.size - 2)]
  expect offered_turns(open_position(position)) == position.safe_turns()
}

// Whether this button covers the middle of a square of the cloth, counting from the middle one.
fn is_over(tab: BrowserTab, label: Str, x: Int, y: Int) -> Bool {
  cloth = tab.bounding_box(css(".cloth[x='{x * 100 - 50}'][y='{y * 100 - 50}']"))
  button = tab.bounding_box(label)
  button.x < cloth.x + cloth.width / 2.0 < button.x + button.width
    and button.y < cloth.y + cloth.height / 2.0 < button.y + button.height
}

test "each button lies on the square that it's about" {
  set_time_limit(120s)
  tab = open_game("....... ....m.. sk.BR.u", 0)
  expect is_over(tab, "Shuffle right", 2, 0) and not is_over(tab, "Shuffle right", 1, 0)
  tab.click("Shuffle right")
  expect is_over(tab, "Shuffle back", 1, 0)
  expect is_over(tab, "Reach for the melon", 1, -1)
  tab.click("Reach for the melon")
  expect is_over(tab, "Eat the melon", 2, 0)
  expect is_over(tab, "Slide the melon toward the wall", 1, -2)
}

test "the Eat button covers nobody's weight" {
  set_time_limit(120s)
  tab = open_phone(each(320, 375, 1280))
  start_puzzle(tab, "One more bite")
  click_each(tab, buttons_for(winning_bite)[..2])
  wait(1s)
  expect tab.texts(css("[data-piece=red] .weight")) == ["6"]
  eat = tab.bounding_box(css(".mouthful"))
  for weight in tab.bounding_boxes(css(".weight text")) { expect not weight.overlaps(eat) }
}
