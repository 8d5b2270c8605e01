import test_tabs { BrowserTab, css, wait }
import ../page_fixtures { advice, headline, open_game, open_position }
import ../rules/cargo { Thing }
import ../rules/fixtures { random_game }
import ../rules/game { Game }

with test_tabs

// The point is at (12, -6). With 10 straps out, the patch reaches 15 to the right, and will reach
// only 9 toward the wall.
const cornered = """
  .......
  ...m..k
  s..BR..
  ....u..
  """

test "a loss lists every shuffle and action, and why it fails" {
  tab = open_game(cornered, 10, mode: :versus(:ingrid))
  expect headline(tab) == "Iron Ingrid wins breakfast"
  expect advice(tab) == "You can't safely reach anything."
  expect tab.texts(css(".shuffle-left p, .shuffle-drop p")) == ["That square is taken."; 2]
  expect tab.texts(css(".shuffle-right button"))
    == ["The shuffle itself 3 notches past the right edge"]
  expect tab.texts(css(".shuffle-wall button")) == [
    "Eat the melon 3 notches past the wall edge",
    "Slide the melon left 3 notches past the wall edge",
    "Slide the melon toward the wall 7 notches past the wall edge",
  ]
}

test "a try is acted out, and changes nothing" {
  tab = open_game(cornered, 10)
  tab.click("Slide the melon toward the wall 7 notches past the wall edge")
  expect tab.is_visible("Leaning 12 right and 16 toward the wall")
  wait(2s)
  expect tab.is_visible("Leaning 12 right and 6 toward the wall")
  tab.click("Play again")
  expect headline(tab) == "Red's turn" and tab.count(css(".inquest")) == 0
}

// Whether the middle of the board or of the side view is in a window that's this high.
fn is_platform_in_sight(tab: BrowserTab, height: Int) -> Bool {
  tab.bounding_boxes(css(".board, .side-view"))
    .any(box => 0.0 < box.y + box.height / 2.0 < F64(height))
}

test "on a phone, a try is acted out where it can be seen" {
  set_time_limit(120s)
  tab = open_game(cornered, 10)
  tab.resize(390, 664)
  tab.click("Slide the melon toward the wall 7 notches past the wall edge")
  expect is_platform_in_sight(tab, 664)
}

test "in any window, every try of a long list can be pressed with the platform in sight" {
  set_time_limit(120s)
  (width, height) = each((320, 560), (667, 340), (700, 1000), (844, 390), (1280, 720))
  lost = random_game(6).last() else panic("a game has positions")
  tab = open_position(lost)
  tab.resize(width, height)
  labels = tab.texts(css(".inquest button"))
  expect labels.size >= 7
  for label in labels + labels.reversed() {
    tab.click(label)
    expect is_platform_in_sight(tab, height)
  }
}

test "pressing a try doesn't move the list" {
  set_time_limit(120s)
  tab = open_game(cornered, 10)
  tab.resize(each(375, 800, 1024, 1280), 720)
  prompt = tab.bounding_box(css(".prompt"))
  tab.click("Slide the melon toward the wall 7 notches past the wall edge")
  expect advice(tab).starts_with("Whoa!")
  expect tab.bounding_box(css(".prompt")).height == prompt.height
}

test "it tells an empty reach from the platform's end" {
  tab = open_game("R...... ....... ...Bksu", 0)
  expect tab.texts(css(".shuffle-left p")) == ["That's off the platform."]
  expect tab.texts(css(".shuffle-right p")) == ["Nothing is in reach from there."]
}

test "a kettle that's jammed in a corner is no way out" {
  tab = open_game("kB..... ....... R.....p ....usl .....cm", 0)
  expect tab.texts(css(".shuffle-wall p")) == ["What's in reach has no room to slide."]
}

test "at the end of a random game, the list is the one that's worked out by hand" {
  set_time_limit(120s)
  lost = random_game(u32(each(0..30))).last() else panic("a game has positions")
  tab = open_position(lost)
  for way in ways {
    group = ".shuffle-{way.edge}"
    expect tab.texts(css("{group} p, {group} button")) == plain_findings(lost, way)
  }
}

// The rest is a plain model of README.md's rules. It calls none of the code that it checks.
data Way { edge: Str, words: Str, dx: Int, dy: Int, first_extent: Int }

const ways = [
  Way { edge: "left", words: "left", dx: -1, dy: 0, first_extent: 24 },
  Way { edge: "right", words: "right", dx: 1, dy: 0, first_extent: 24 },
  Way { edge: "wall", words: "toward the wall", dx: 0, dy: -1, first_extent: 18 },
  Way { edge: "drop", words: "toward the drop", dx: 0, dy: 1, first_extent: 18 },
]

fn plain_findings(lost: Game, shuffle: Way) -> List<Text> {
  // The weight on each square that isn't free.
  var loads = Map<(Int, Int), Int>()
  (red, blue) = (lost.layout.red, lost.layout.blue)
  for seat in [red, blue] { loads[(seat.x, seat.y)] = 6 }
  for i, place in lost.layout.places {
    square = match place {
      :lying(own) => own
      :inside(eater) => if eater == :red { red } else { blue }
    }

    loads.get_or_insert((square.x, square.y), 0) += Thing.all[i].weight
  }

  from: (Int, Int) = if lost.mover == :red { (red.x, red.y) } else { (blue.x, blue.y) }
  to = beside(from, shuffle) else return ["That's off the platform."]
  if loads.has(to) { return ["That square is taken."] }
  midway = moved(loads, from, to)
  if tipping(midway, lost.straps_out) is some(how) { return ["The shuffle itself {how}"] }

  var lines = List<Text>(), is_any_in_reach = false
  for i, thing in Thing.all {
    :lying(square) = lost.layout.places[i] else continue
    at: (Int, Int) = (square.x, square.y)
    if (at.0 - to.0).abs() > 1 or (at.1 - to.1).abs() > 1 { continue }
    is_any_in_reach = true

    var tries = List<(Text, (Int, Int))>()
    if thing.is_food { tries.push(("Eat the {thing.name}", to)) }
    for way in ways {
      target = beside(at, way) else continue
      if not midway.has(target) { tries.push(("Slide the {thing.name} {way.words}", target)) }
    }

    for (label, target) in tries {
      how = tipping(moved(midway, at, target), lost.straps_out + 1) else panic("a try is safe")
      lines.push("{label} {how}")
    }
  }

  if not is_any_in_reach { return ["Nothing is in reach from there."] }
  if lines.is_empty() { ["What's in reach has no room to slide."] } else { lines }
}

fn beside(square: (Int, Int), way: Way) -> (Int, Int)? {
  (x, y) = (square.0 + way.dx, square.1 + way.dy)
  if x.abs() <= 3 and y.abs() <= 2 { (x, y) } else { none }
}

fn moved(
  take loads: Map<(Int, Int), Int>,
  from: (Int, Int),
  to: (Int, Int),
) -> Map<(Int, Int), Int> {
  weight = loads.swap_remove(from) else panic("nothing is there")
  loads.get_or_insert(to, 0) += weight
  loads
}

// The notches past the worst edge, in words, or none if these loads are safe.
fn tipping(loads: Map<(Int, Int), Int>, turns: Int) -> Text? {
  var worst: Text? = none, most = 0
  for i, way in ways {
    var extent = way.first_extent, lean = 0
    for turn in 0..turns {
      if turn % 4 == i { extent = max(0, extent - 3) }
    }

    for square, weight in loads { lean += weight * (square.0 * way.dx + square.1 * way.dy) }
    if lean - extent > most {
      most = lean - extent
      worst = "{most} {if most == 1 { "notch" } else { "notches" }} past the {way.edge} edge"
    }
  }

  worst
}
