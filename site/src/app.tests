import test_tabs { css, open_tab }

with test_tabs

test "the field is drawn with its fences and its mascots" {
  tab = open_tab("/")
  expect tab.count(css(".fence")) == 7 and tab.count(css(".mascot")) == 2
}

test "each musician is drawn on her square, with an arrow unless she's the leader" {
  tab = open_tab("/")
  expect tab.attribute(css("#figure-1"), "transform") == "translate(350 350)"
  expect tab.attribute(css("#figure-4.plays-tuba"), "transform") == "translate(550 450)"
  expect tab.count(css(".figure")) == 8 and tab.count(css(".arrow")) == 7
}
