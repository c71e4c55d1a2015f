import test_tabs { css, open_tab, role }
import ./screen { order }

with test_tabs

test "keys do nothing to the game while the help is open" {
  tab = open_tab("/")
  order(tab, 3, "right 1")
  tab.click("How to play")
  expect tab.is_visible(role(:dialog))
  tab.press("r")
  tab.click("Play ball")
  expect not tab.is_visible(role(:dialog)) and tab.count(css(".given")) == 1
  tab.press("r")
  expect tab.count(css(".given")) == 0
}

test "the help tells of Follow nearest, and lists its key" {
  tab = open_tab("/")
  tab.click("How to play")
  expect tab.has_text(css(".help"), "Follow nearest has everyone but the leader adopt")
  expect tab.texts(css(".help dl"))[1].contains("Follow nearest A ")
}
