import test_tabs { css, open_tab }
import ./page_fixtures {
  drawn_at, headline, leaning, offset, open_game, open_puzzle, slide_the_kettle, take_turn,
}
import ./rules/cargo { Thing }
import ./rules/fixtures { winning_bite }

with test_tabs

test "a reload keeps finished turns, and drops half of one" {
  tab = open_game(leaning, 0)
  tab.click("Shuffle right")
  tab.reload()
  expect drawn_at(tab, "red") == (1, 0)
  slide_the_kettle(tab)
  tab.reload()
  expect (drawn_at(tab, "red"), drawn_at(tab, "kettle")) == ((2, 0), (2, -1))
}

test "a reload keeps a tab's first deal, and one that replaced an unreadable save" {
  set_time_limit(120s)
  tab = open_tab("/")
  if each(false, true) {
    tab.store(:session, "breakfast", "nonsense")
    tab.reload()
  }

  dealt = Thing.all.map(thing => drawn_at(tab, thing.name))
  tab.reload()
  expect Thing.all.map(thing => drawn_at(tab, thing.name)) == dealt
}

test "a saved game that's off balance gives way to a new one" {
  tab = open_game(leaning, 0)
  text = tab.stored(:session, "breakfast") else panic("nothing was saved")
  tab.store(:session, "breakfast", text.replace(`"straps_out":0`, `"straps_out":25`))
  tab.reload()
  expect offset(tab, ".board .balance-point") == (0, 0)
}

test "a saved game loads with the melon inside Red, but not with the kettle" {
  tab = open_game("....... ....m.. s..BRk. ....u..", 0)
  text = tab.stored(:session, "breakfast") else panic("nothing was saved")
  (square, meals) = each((`{"x":1,"y":-1}`, 1), (`{"x":2,"y":0}`, 0))
  edited = text.replace(`{"lying":` + square + `}`, `{"inside":"red"}`)
  expect edited != text
  tab.store(:session, "breakfast", edited)
  tab.reload()
  expect tab.count(css(".climber.red svg")) == meals
  expect tab.is_visible("Dead level") == (meals == 0)
}

test "if the browser refuses to save, the page says so and the game goes on" {
  set_time_limit(120s)
  refusal = "Your changes couldn't be saved on this device."
  tab = open_puzzle("One more bite")
  expect not tab.is_visible(refusal)
  tab.set_storage_full(true)
  take_turn(tab, winning_bite)
  expect headline(tab) == "Solved!" and tab.is_visible(refusal)
  tab.click("Undo")
  expect headline(tab) == "One more bite: win in 1 turn"
}
