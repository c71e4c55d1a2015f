import test_tabs { css, open_tab, wait }
import ./screen { drawn, make_from, order, par, plot, status, use_tool }

with test_tabs

test "par is worked out after each change, and after Undo" {
  tab = open_tab("/")
  make_from(tab, 1)
  expect par(tab) == "Par 1"
  use_tool(tab, "Ring", [(8, 6)])
  expect tab.texts(css(".par")) == ["Thinking…"]
  expect par(tab) == "Par 2"
  tab.click(plot(8, 7))
  expect par(tab) == "Par 3"
  tab.click("Undo")
  expect drawn(tab).ring == (8, 6) and par(tab) == "Par 2"
  tab.click(plot(4, 5))
  expect drawn(tab).ring == (4, 5) and par(tab) == "Par 2"
}

test "a musician is removed from a full band, and one Undo brings her back" {
  tab = open_tab("/")
  make_from(tab, 6)
  nine = drawn(tab)
  use_tool(tab, "Musician", [(9, 1)])
  expect tab.has_text(css(".caption"), "nine musicians at most") and drawn(tab) == nine
  use_tool(tab, "Remove", [(4, 1)])
  eight = drawn(tab)
  expect eight.places[5] == (5, 2) and eight.places[7] == (6, 3) and eight.tuba == (6, 3)
  expect eight.guides == "2>1 3>1 4>2 5>3 6>2 7>5 8>6" and par(tab) == "Par 2"
  tab.click("Undo")
  expect drawn(tab) == nine
}

test "an edit doesn't wait for the search before it, whose result is never shown" {
  set_time_limit(120s)
  tab = open_tab("/")
  make_from(tab, 6)
  use_tool(tab, "Fence", [(8, 1), (9, 2)])
  use_tool(tab, "Ring", [(9, 1)])
  wait(5ms)
  expect tab.texts(css(".par")) == ["Thinking…"]
  tab.click(plot(3, 3))
  expect drawn(tab).ring == (3, 3)
  always(() => not tab.has_text(css(".par"), "No catch"), () => wait(1s))
  expect par(tab) == "Par 2"
  tab.click("Play")
  order(tab, 1, "right 5")
  order(tab, 1, "left 6")
  expect status(tab) == "Caught in 2 commands! That's par, and a star."
}
