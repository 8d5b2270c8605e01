import test_tabs { css, open_tab, wait }
import ./page_fixtures {
  advice, click_each, draw_few_frames, drawn_at, headline, leaning, offset, open_game,
  open_position, open_puzzle, slide_the_kettle, take_turn,
}
import ./rules/cargo { Thing }
import ./rules/fixtures { blue_to_bite, from_diagram, winning_bite }
import ./rules/game { Game }
import ./rules/puzzles { Puzzle }
import ./rules/rivals { Rival }

with test_tabs

test "a turn is a shuffle and then a slide" {
  tab = open_game(leaning, 0)
  expect tab.count(css(".choice")) == 2
  expect offset(tab, ".board .balance-point") == (12, 6)
  tab.click("Shuffle right")
  expect drawn_at(tab, "red") == (2, 0)
  expect offset(tab, ".board .balance-point") == (18, 6)
  expect headline(tab) == "Red's turn"
  tab.click("Reach for the kettle")
  expect advice(tab) == "Slide the kettle one square."
  expect tab.count(css(".choice")) == 3
  tab.click("Slide the kettle toward the wall")
  expect drawn_at(tab, "kettle") == (3, -2)
  expect offset(tab, ".board .balance-point") == (18, 1)
  expect headline(tab) == "Blue's turn"
}

test "eating moves the food's weight to the eater" {
  tab = open_game("....... ....m.. sk.BR.u", 0)
  tab.click("Shuffle right")
  tab.click("Reach for the melon")
  tab.click("Eat the melon")
  expect tab.texts(css("[data-piece=red] .weight")) == ["10"]
  expect tab.texts(css(".climber span")) == ["weight 10", "weight 18"]
  expect tab.attribute(css(".climber.red svg"), "aria-label") == "Ate the melon"
  expect tab.count(css("[data-piece=melon].gone")) == 1
  expect offset(tab, ".board .balance-point") == (-12 - 10 + 9 + 20, 0)
}

test "an unsafe shuffle is acted out, explained and taken back" {
  tab = open_game("....... ...m..k ...BR.. ....u.. s......", 10)
  tab.click("Shuffle right (unsafe)")
  expect advice(tab) == "Whoa! That would put the balance 3 notches past the right edge."
  expect drawn_at(tab, "red") == (2, 0)
  wait(2s)
  expect drawn_at(tab, "red") == (1, 0)
}

test "a slide past the boundary is refused, and one along it is played" {
  tab = open_game(leaning, 6)
  tab.click("Shuffle right")
  tab.click("Reach for the saucepan")
  tab.click("Slide the saucepan right (unsafe)")
  expect headline(tab) == "Red's turn"
  tab.click("Slide the saucepan toward the wall")
  expect drawn_at(tab, "saucepan") == (1, 0)
  expect offset(tab, ".board .balance-point") == (18, 3)
}

test "a shuffle into a dead end doesn't lose the game" {
  tab = open_game(leaning, 0)
  tab.click("Shuffle toward the wall (dead end)")
  expect advice(tab) == "Nothing is in reach from here. Shuffle back."
  tab.click("Shuffle back")
  expect drawn_at(tab, "red") == (1, 0)
  expect tab.is_visible("Shuffle right")
}

test "a reload keeps finished turns, and drops half of one" {
  tab = open_game(leaning, 0)
  tab.click("Shuffle right")
  tab.reload()
  expect drawn_at(tab, "red") == (1, 0)
  slide_the_kettle(tab)
  tab.reload()
  expect (drawn_at(tab, "red"), drawn_at(tab, "kettle")) == ((2, 0), (2, -1))
}

test "a reload keeps a tab's first deal, and one that replaced an unreadable save" {
  set_time_limit(120s)
  tab = open_tab("/")
  if each(false, true) {
    tab.store(:session, "breakfast", "nonsense")
    tab.reload()
  }

  dealt = Thing.all.map(thing => drawn_at(tab, thing.name))
  tab.reload()
  expect Thing.all.map(thing => drawn_at(tab, thing.name)) == dealt
}

test "a saved game that's off balance gives way to a new one" {
  tab = open_game(leaning, 0)
  text = tab.stored(:session, "breakfast") else panic("nothing was saved")
  tab.store(:session, "breakfast", text.replace(`"straps_out":0`, `"straps_out":25`))
  tab.reload()
  expect offset(tab, ".board .balance-point") == (0, 0)
}

test "a saved game loads with the melon inside Red, but not with the kettle" {
  tab = open_game("....... ....m.. s..BRk. ....u..", 0)
  text = tab.stored(:session, "breakfast") else panic("nothing was saved")
  (square, meals) = each((`{"x":1,"y":-1}`, 1), (`{"x":2,"y":0}`, 0))
  edited = text.replace(`{"lying":` + square + `}`, `{"inside":"red"}`)
  expect edited != text
  tab.store(:session, "breakfast", edited)
  tab.reload()
  expect tab.count(css(".climber.red svg")) == meals
  expect tab.is_visible("Dead level") == (meals == 0)
}

test "if the browser refuses to save, the page says so and the game goes on" {
  set_time_limit(120s)
  refusal = "Your changes couldn't be saved on this device."
  tab = open_puzzle("One more bite")
  expect not tab.is_visible(refusal)
  tab.set_storage_full(true)
  take_turn(tab, winning_bite)
  expect headline(tab) == "Solved!" and tab.is_visible(refusal)
  tab.click("Undo")
  expect headline(tab) == "One more bite: win in 1 turn"
}

test "the page answers a turn, and the board takes no clicks meanwhile" {
  set_time_limit(120s)
  tab = open_game(leaning, 0, mode: :versus(:mabel))
  slide_the_kettle(tab)
  expect headline(tab) == "Steady Mabel's turn"
  always(() => tab.count(css(".square")) == 0, () => wait(1800ms))
  wait(1s)
  expect tab.texts(css(".climber.red p")) == ["Shuffled right and slid the kettle left."]
  expect tab.has_text(css(".climber.blue p"), "Shuffled left and ")
}

test "Undo takes back a turn, however far the reply has got" {
  set_time_limit(120s)
  tab = open_game(leaning, 0, mode: :versus(:doug))
  draw_few_frames(tab)
  opening = tab.screen()
  expect tab.is_disabled("Undo")
  slide_the_kettle(tab)
  wait(each(0ms, 805ms, 1s, 1600ms, 3s))
  tab.click("Undo")
  wait(3s)
  expect tab.screen() == opening
}

test "between friends, Undo takes back a shuffle and then one turn" {
  tab = open_game(leaning, 0)
  slide_the_kettle(tab)
  click_each(tab, ["Shuffle left", "Reach for the skillet", "Slide the skillet left", "Undo"])
  click_each(tab, ["Shuffle left", "Undo"])
  expect headline(tab) == "Blue's turn"
  tab.click("Undo")
  expect headline(tab) == "Red's turn" and tab.is_disabled("Undo")
}

test "the page still takes its turn after a reload" {
  tab = open_game(leaning, 0, mode: :versus(:doug))
  slide_the_kettle(tab)
  wait(1s)
  tab.reload()
  wait(3s)
  expect tab.has_text(css(".climber.blue p"), "Shuffled left and ")
}

test "a new game drops the turn that the page was taking" {
  tab = open_game(leaning, 0, mode: :versus(:doug))
  slide_the_kettle(tab)
  wait(1s)
  click_each(tab, ["New game", "Blue goes first", "Steady Mabel"])
  expect headline(tab) == "Steady Mabel's turn" and tab.is_visible("Dead level")
  wait(3s)
  expect headline(tab) == "Your turn, in red" and tab.is_disabled("Undo")
  expect tab.texts(css(".climber.red p")) == ["Hasn't stirred yet."]
}

test "Red's late hint isn't shown to Blue" {
  tab = open_game(leaning, 0)
  tab.click("Hint")
  slide_the_kettle(tab)
  wait(100ms)
  expect advice(tab).starts_with("Shuffle one square")
}

test "Play again gives the first turn to whoever began, and not to the loser" {
  (opening, name) = each((Puzzle.one_more_bite.game(), "Red"), (blue_to_bite(), "Blue"))
  tab = open_position(opening)
  take_turn(tab, winning_bite)
  expect headline(tab) == "{name} wins breakfast"
  tab.click("Play again")
  expect headline(tab) == "{name}'s turn"
  expect tab.is_visible("Dead level") and tab.is_disabled("Undo")
}

// At any other depth up to five, each rival would choose differently. So would Doug with no
// appetite.
test "each rival answers one position at their own strength" {
  set_time_limit(120s)
  (rival, deed) = each(
    (Rival.doug, "ate the melon"),
    (Rival.mabel, "slid the melon toward the drop"),
    (Rival.ingrid, "slid the melon right"),
  )
  laid = from_diagram("...k..e ...R... ..u.... ...mB.. p.....s", red_ate: "lbd")
  position = Game.from(laid, :blue, straps_out: 9) else panic("an unsafe position")
  tab = open_position(position, mode: :versus(rival))
  draw_few_frames(tab)
  wait(3s)
  expect tab.texts(css(".climber.blue p")) == ["Shuffled toward the wall and {deed}."]
}
