import test_tabs { css, open_tab }

with test_tabs

test "the field is drawn with its fences and its mascots" {
  tab = open_tab("/")
  expect tab.count(css(".fence")) == 6 and tab.count(css(".mascot")) == 3
}
