import test_tabs { css, wait }
import ./page_fixtures {
  click_each, draw_few_frames, headline, leaning, open_game, open_position, slide_the_kettle,
}
import ./rules/fixtures { from_diagram }
import ./rules/game { Game }
import ./rules/rivals { Rival }

with test_tabs

test "the page answers a turn, and the board takes no clicks meanwhile" {
  set_time_limit(120s)
  tab = open_game(leaning, 0, mode: :versus(:mabel))
  slide_the_kettle(tab)
  expect headline(tab) == "Steady Mabel's turn"
  always(() => tab.count(css(".square")) == 0, () => wait(1800ms))
  wait(1s)
  expect tab.texts(css(".climber.red p")) == ["Shuffled right and slid the kettle left."]
  expect tab.has_text(css(".climber.blue p"), "Shuffled left and ")
}

test "the page still takes its turn after a reload" {
  tab = open_game(leaning, 0, mode: :versus(:doug))
  slide_the_kettle(tab)
  wait(1s)
  tab.reload()
  wait(3s)
  expect tab.has_text(css(".climber.blue p"), "Shuffled left and ")
}

test "a new game drops the turn that the page was taking" {
  tab = open_game(leaning, 0, mode: :versus(:doug))
  slide_the_kettle(tab)
  wait(1s)
  click_each(tab, ["New game", "Blue goes first", "Steady Mabel"])
  expect headline(tab) == "Steady Mabel's turn" and tab.is_visible("Dead level")
  wait(3s)
  expect headline(tab) == "Your turn, in red" and tab.is_disabled("Undo")
  expect tab.texts(css(".climber.red p")) == ["Hasn't stirred yet."]
}

// At any other depth up to five, each rival would choose differently. So would Doug with no
// appetite.
test "each rival answers one position at their own strength" {
  set_time_limit(120s)
  (rival, deed) = each(
    (Rival.doug, "ate the melon"),
    (Rival.mabel, "slid the melon toward the drop"),
    (Rival.ingrid, "slid the melon right"),
  )
  laid = from_diagram("...k..e ...R... ..u.... ...mB.. p.....s", red_ate: "lbd")
  position = Game.from(laid, :blue, straps_out: 9) else panic("an unsafe position")
  tab = open_position(position, mode: :versus(rival))
  draw_few_frames(tab)
  wait(3s)
  expect tab.texts(css(".climber.blue p")) == ["Shuffled toward the wall and {deed}."]
}
