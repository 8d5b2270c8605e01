// Where the prompt puts things: Undo keeps its place (rule 20), and the board stays put (rule 21).
import json
import test_tabs { BoundingBox, BrowserTab, css, wait }
import ../page_fixtures {
  advice, ask_for_hint, buttons_for, click_each, draw_few_frames, headline, leaning, load,
  open_game, open_window, take_turn,
}
import ../rules/fixtures { losing_turn, played, played_out, wasted_turn }
import ../rules/game { Game }
import ../rules/hints
import ../rules/puzzles { Puzzle }
import ../rules/sitting { Mode, Sitting }
import ../rules/turn { Turn }

with test_tabs

// With no animation to draw, resizing is much quicker.
fn stop_animation(tab: BrowserTab) {
  tab.set_reduced_motion(true)
  draw_few_frames(tab)
}

fn any_overlap(these: [BoundingBox], those: [BoundingBox]) -> Bool {
  these.any(a => those.any(b => a.overlaps(b)))
}

test "a winning reply puts neither Try again nor Play again where Undo was" {
  set_time_limit(120s)
  (mode, onward) =
    each((Mode.puzzle(:daily_bread), "Try again"), (Mode.versus(:mabel), "Play again"))
  (width, height) = each((1920, 1080), (1280, 800), (1024, 768), (375, 667))
  tab = open_window(width, height, is_touch: width == 375)
  stop_animation(tab)
  load(tab, played_out(mode, Puzzle.daily_bread.game(), []))
  take_turn(tab, losing_turn)
  undo = tab.bounding_box("Undo")
  wait(3s)
  expect headline(tab).ends_with(" wins breakfast")
  expect not tab.bounding_box(onward).overlaps(undo)
}

// The turns that both climbers would take by the hints, to the end of the game.
fn hinted_turns(take game: Game) -> List<Turn> {
  var turns = List<Turn>()
  while hints.find(game, 0) is some(advised) {
    turns.push(advised.turn)
    game = played(game, advised.turn)
  }

  turns
}

// A game that begins from a puzzle's position with these turns, and then follows the hints.
fn finished(mode: Mode, from: Puzzle, turns: [Turn]) -> Sitting {
  begun = played_out(mode, from.game(), turns)
  played_out(mode, from.game(), turns + hinted_turns(begun.game))
}

// Between them, these have every row of buttons that the prompt can show.
fn stages() -> List<Sitting> {
  lost = finished(:versus(:mabel), :daily_bread, [losing_turn])
  got_away = finished(:puzzle(:one_more_bite), :one_more_bite, [wasted_turn])
  [
    lost.rewound(0),
    lost.rewound(1),
    lost,
    got_away.rewound(1),
    got_away.rewound(2),
    got_away,
    finished(:puzzle(:one_more_bite), :one_more_bite, []),
    finished(:puzzle(:boiling_point), :boiling_point, []),
  ]
}

// The prompt is tightest at the start of each layout, which is at 320, 736, 769 and 960.
const widths = [
  320, 340, 360, 375, 412, 600, 735, 736, 769, 800, 850, 959, 960, 1000, 1024, 1100, 1280, 1920,
]

test "no other button is ever on any part of a place where Undo can be" {
  set_time_limit(120s)
  tab = open_window(1920, 1080, is_touch: each(false, true))
  stop_animation(tab)
  var undos = Map<Int, List<BoundingBox>>(), others = Map<Int, List<BoundingBox>>()
  for stage in stages() {
    load(tab, stage)
    for width in widths {
      tab.resize(width, 1080)
      undos.get_or_insert(width, []).push(tab.bounding_box("Undo"))
      others.get_or_insert(width, []) += tab.bounding_boxes(css("button:not([aria-label=Undo])"))
    }

    // The rival hasn't replied meanwhile.
    expect tab.stored(:session, "breakfast") == json.encode(stage)
  }

  expect widths.filter(width => any_overlap(undos[width], others[width])) == []
}

fn board_top(tab: BrowserTab) -> F64 { tab.bounding_box(css(".board")).y }

test "it fits a small screen, and the board stays put as the advice changes" {
  set_time_limit(120s)
  tab = open_game(leaning, 6)
  tab.resize(each(360, 800), 900)
  board = tab.bounding_box(css(".board"))
  for label in ["Shuffle right", "Reach for the saucepan", "Slide the saucepan right (unsafe)"] {
    tab.click(label)
    expect tab.bounding_box(css(".board")) == board
    expect not tab.overflows_horizontally(css("html"))
  }
}

test "the board stays put when a puzzle's turns run out" {
  set_time_limit(120s)
  width = each(960, 1000, 320, 340)
  tab = open_window(width, 800, is_touch: width < 400)
  stop_animation(tab)
  load(tab, Sitting.of_puzzle(:one_more_bite))
  presses = buttons_for(wasted_turn)
  click_each(tab, presses[..2])
  top = board_top(tab)
  tab.click(presses[2])
  expect headline(tab) == "Iron Ingrid's turn" and board_top(tab) == top
  wait(3s)
  expect headline(tab) == "She got away. Play on?" and tab.is_visible("Try again")
  expect board_top(tab) == top
}

test "at each width the board has one place, for as long as any game or puzzle goes on" {
  set_time_limit(120s)
  tab = open_window(1920, 1080, is_touch: each(false, true))
  stop_animation(tab)
  openings = Puzzle.all.map(puzzle => Sitting.of_puzzle(puzzle))
  var tops = Map<Int, F64>(), moved_at = Set<Int>()
  for stage in stages().filter(it => it.game.loser() is none) + openings {
    load(tab, stage)

    // A hint is the longest advice. The first stage, which sets each place, has none.
    if not tops.is_empty() and stage.is_person(stage.game.mover) {
      ask_for_hint(tab)
      expect advice(tab).starts_with("Hint: ")
    }

    for width in widths {
      tab.resize(width, 1080)
      top = board_top(tab)
      if tops.get_or_insert(width, top) != top { moved_at.add(width) }
    }
  }

  expect widths.filter(width => moved_at.has(width)) == []
}
