import test_tabs { open_tab }
import ./screen { let_think, make_from, order }

with test_tabs

test "Done comes back to the inning that was left, or after a game to the first that's uncaught" {
  tab = open_tab("/")
  order(tab, 3, "right 3")
  make_from(tab, 5)
  tab.click("Done")
  expect tab.is_visible("Inning 5 · Par 2")

  tab.click("Make a puzzle")
  let_think(tab)
  tab.click("Play")
  expect tab.is_focused("The field")
  tab.click("Edit")
  tab.click("Done")
  expect tab.is_visible("Inning 2 · Par 2")
}
