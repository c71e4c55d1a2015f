import test_tabs { css, open_tab, wait }
import ./screen { begin_order, drawn_places, watch }

with test_tabs

test "the band marches a square at a time, and only then does the ball come down" {
  tab = open_tab("/")
  begin_order(tab, 3, "right 3")
  expect drawn_places(tab)[4] == (2, 6) and tab.count(css(".ball-in_play")) == 1
  watch(tab)
  expect drawn_places(tab)[4] == (5, 6) and tab.count(css(".ball-caught")) == 1
}

test "someone who is blocked shows it in that beat" {
  tab = open_tab("/")
  begin_order(tab, 3, "left 2")
  wait(100ms)
  expect tab.count(css(".ouch")) == 0
  wait(350ms)
  expect tab.count(css("#figure-5 .ouch")) == 1 and tab.count(css(".ouch")) == 1
  watch(tab)
  expect tab.count(css(".ouch")) == 0
}

test "taking back a march that's under way stops it for good" {
  tab = open_tab("/")
  start = drawn_places(tab)
  begin_order(tab, 3, "right 3")
  wait(400ms)
  tab.click(each("Undo", "Restart"))
  expect drawn_places(tab) == start
  wait(2s)
  expect drawn_places(tab) == start and tab.count(css(".ball-in_play")) == 1
}

test "with reduced motion, the band arrives at once" {
  tab = open_tab("/")
  tab.set_reduced_motion(true)
  begin_order(tab, 3, "right 3")
  expect drawn_places(tab)[4] == (5, 6) and tab.count(css(".ball-caught")) == 1
}
