import test_tabs { BrowserTab, css, open_tab, wait }
import ./page_fixtures {
  buttons_for, draw_few_frames, fill_logbook, headline, is_in_sight, leaning, open_game, open_phone,
  start_puzzle,
}
import ./rules/fixtures { winning_bite }
import ./rules/puzzles { Puzzle }
import ./rules/rivals { Rival }
import ./rules/sitting { Mode }

test "the page opens on a laid platform" with test_tabs {
  tab = open_tab("/")
  expect tab.texts(css(".piece .weight"))
    == ["5", "4", "3", "4", "3", "3", "2", "2", "1", "1", "6", "6"]
}

const document_source: Str = embed "../index.html"

test "the tab's icon is looked for beside the page" {
  expect document_source.contains(`<link rel="icon" href="icon.svg">`)
}

// The build doesn't rewrite these, and a page test serves the site from its host's top.
test "no address in the document leaves the site's folder" {
  for value in document_source.split('"') {
    expect not (value.starts_with("/") or value.starts_with("../"))
  }
}

test "each rival has a look of their own, wherever they're drawn" with test_tabs {
  tab = open_game(leaning, 0)
  expect tab.count(css("[data-look]")) == 0
  for rival in Rival.all {
    look = "[data-look={rival.name}]"
    tab.click("New game")
    tab.click(css(".tile[aria-label='{rival.title}']:has({look})"))
    expect tab.count(css("[data-look]")) == 2
    expect tab.count(css(".board .blue {look}, .side-view .blue {look}")) == 2
  }
}

test "muting is remembered" with test_tabs {
  tab = open_tab("/")
  tab.click("Mute")
  tab.reload()
  expect tab.is_visible("Unmute")
}

test "on a phone, Mute is on the screen and a puzzle's tick is inside its tile" with test_tabs {
  set_time_limit(120s)
  tab = open_phone(360)
  mute = tab.bounding_box("Mute")
  expect mute.x + mute.width <= 360.0

  fill_logbook(tab, [:puzzle(:on_eggshells)])
  tab.click("Puzzles")
  expect not tab.overflows_horizontally(css(".tile:has(.conquered)"))
}

test "on a phone, the prompt, the board, the notch counts and the tilt are in sight together"
    with test_tabs {
  set_time_limit(120s)
  tab = open_phone(375, height: 667)
  start_puzzle(tab, "One more bite")
  expect tab.count(css(".cloth")) == 35 and tab.count(css(".room")) == 4
  for label in ["Hint"] + buttons_for(winning_bite) {
    tab.click(label)
    for part in [".prompt", ".cloth", ".room", ".side-view"] { expect is_in_sight(tab, part, 667) }
  }
}

// On a phone, the close-up's panel is laid out as its two halves.
fn does_everything_fit(tab: BrowserTab) -> Bool {
  not tab.overflows_horizontally(
    css("html, nav, dialog, .panel:not(.gauge), .dial, .legend, .tile")
  )
}

test "nothing spills sideways on a phone, in any dialog or at a game's end" with test_tabs {
  set_time_limit(120s)
  tab = open_phone(each(320, 360, 412))
  wins = Rival.all.map(rival => Mode.versus(rival)) + Puzzle.all.map(puzzle => Mode.puzzle(puzzle))
  fill_logbook(tab, wins)
  expect does_everything_fit(tab)
  for label in ["Rules", "Let's eat", "New game", "Cancel", "Puzzles"] {
    tab.click(label)
    expect does_everything_fit(tab)
  }

  expect tab.count(css(".conquered")) == Puzzle.all.size
  tab.click(css(".tile strong", text: "One more bite"))
  for label in buttons_for(winning_bite) {
    tab.click(label)
    expect does_everything_fit(tab)
  }

  expect headline(tab) == "Solved!"
}

test "a whole game ends with a winner, and with every try marked as past an edge" with test_tabs {
  set_time_limit(120s)
  tab = open_game("l.e.d.p ..k.s.. .R...B. ..u.m.. c.....b", 0, mode: :versus(:doug))
  draw_few_frames(tab)
  while tab.count(css(".inquest")) == 0 {
    for kind in [
      ".choice:not(.unsafe, .dead-end)",
      ".reachable:not(.useless)",
      ".choice:not(.unsafe)",
    ] {
      tab.click(css("{kind}:not({kind} ~ *)"))
    }

    wait(2s)
  }

  expect headline(tab) is "Breakfast is yours!" | "Dozy Doug wins breakfast"
  expect tab.count(css(".square")) == 0
  expect tab.texts(css(".inquest strong")).all(text => text[0] is '1'..='9')
}

test "clicking at random breaks nothing" with test_tabs {
  set_time_limit(120s)
  tab = open_game(leaning, 4)
  draw_few_frames(tab)
  tab.run_random_steps(60)
}
