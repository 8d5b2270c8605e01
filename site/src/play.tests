import test_tabs { css, wait }
import ./page_fixtures {
  advice, click_each, draw_few_frames, drawn_at, headline, leaning, offset, open_game,
  open_position, slide_the_kettle, take_turn,
}
import ./rules/fixtures { blue_to_bite, winning_bite }
import ./rules/puzzles { Puzzle }

with test_tabs

test "a turn is a shuffle and then a slide" {
  tab = open_game(leaning, 0)
  expect tab.count(css(".choice")) == 2
  expect offset(tab, ".board .balance-point") == (12, 6)
  tab.click("Shuffle right")
  expect drawn_at(tab, "red") == (2, 0)
  expect offset(tab, ".board .balance-point") == (18, 6)
  expect headline(tab) == "Red's turn"
  tab.click("Reach for the kettle")
  expect advice(tab) == "Slide the kettle one square."
  expect tab.count(css(".choice")) == 3
  tab.click("Slide the kettle toward the wall")
  expect drawn_at(tab, "kettle") == (3, -2)
  expect offset(tab, ".board .balance-point") == (18, 1)
  expect headline(tab) == "Blue's turn"
}

test "eating moves the food's weight to the eater" {
  tab = open_game("....... ....m.. sk.BR.u", 0)
  tab.click("Shuffle right")
  tab.click("Reach for the melon")
  tab.click("Eat the melon")
  expect tab.texts(css("[data-piece=red] .weight")) == ["10"]
  expect tab.texts(css(".climber span")) == ["weight 10", "weight 18"]
  expect tab.attribute(css(".climber.red svg"), "aria-label") == "Ate the melon"
  expect tab.count(css("[data-piece=melon].gone")) == 1
  expect offset(tab, ".board .balance-point") == (-12 - 10 + 9 + 20, 0)
}

test "an unsafe shuffle is acted out, explained and taken back" {
  tab = open_game("....... ...m..k ...BR.. ....u.. s......", 10)
  tab.click("Shuffle right (unsafe)")
  expect advice(tab) == "Whoa! That would put the balance 3 notches past the right edge."
  expect drawn_at(tab, "red") == (2, 0)
  wait(2s)
  expect drawn_at(tab, "red") == (1, 0)
}

test "a slide past the boundary is refused, and one along it is played" {
  tab = open_game(leaning, 6)
  tab.click("Shuffle right")
  tab.click("Reach for the saucepan")
  tab.click("Slide the saucepan right (unsafe)")
  expect headline(tab) == "Red's turn"
  tab.click("Slide the saucepan toward the wall")
  expect drawn_at(tab, "saucepan") == (1, 0)
  expect offset(tab, ".board .balance-point") == (18, 3)
}

test "a shuffle into a dead end doesn't lose the game" {
  tab = open_game(leaning, 0)
  tab.click("Shuffle toward the wall (dead end)")
  expect advice(tab) == "Nothing is in reach from here. Shuffle back."
  tab.click("Shuffle back")
  expect drawn_at(tab, "red") == (1, 0)
  expect tab.is_visible("Shuffle right")
}

test "Undo takes back a turn, however far the reply has got" {
  set_time_limit(120s)
  tab = open_game(leaning, 0, mode: :versus(:doug))
  draw_few_frames(tab)
  opening = tab.screen()
  expect tab.is_disabled("Undo")
  slide_the_kettle(tab)
  wait(each(0ms, 805ms, 1s, 1600ms, 3s))
  tab.click("Undo")
  wait(3s)
  expect tab.screen() == opening
}

test "between friends, Undo takes back a shuffle and then one turn" {
  tab = open_game(leaning, 0)
  slide_the_kettle(tab)
  click_each(tab, ["Shuffle left", "Reach for the skillet", "Slide the skillet left", "Undo"])
  click_each(tab, ["Shuffle left", "Undo"])
  expect headline(tab) == "Blue's turn"
  tab.click("Undo")
  expect headline(tab) == "Red's turn" and tab.is_disabled("Undo")
}

test "Play again gives the first turn to whoever began, and not to the loser" {
  (opening, name) = each((Puzzle.one_more_bite.game(), "Red"), (blue_to_bite(), "Blue"))
  tab = open_position(opening)
  take_turn(tab, winning_bite)
  expect headline(tab) == "{name} wins breakfast"
  tab.click("Play again")
  expect headline(tab) == "{name}'s turn"
  expect tab.is_visible("Dead level") and tab.is_disabled("Undo")
}
