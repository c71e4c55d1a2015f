import test_tabs { BrowserTab, css, open_tab }
import ./screen { order, outline_row, status }

with test_tabs

// The uniform numbers at one depth of the outline, where the leader's is 1.
fn at_level(tab: BrowserTab, level: Int) -> List<Text> {
  tab.texts(css("[role=treeitem][aria-level='{level}'] .uniform"))
}

test "the outline shows each musician under her guide, and follows a change" {
  tab = open_tab("/")
  expect tab.texts(css(".lineup .uniform")) == ["No. 1", "No. 2", "No. 4", "No. 3", "No. 5"]
  expect at_level(tab, 3) == ["No. 4", "No. 5"]
  order(tab, 4, "down 4")
  expect tab.texts(css(".lineup .uniform")) == ["No. 1", "No. 2", "No. 3", "No. 5", "No. 4"]
  expect at_level(tab, 4) == ["No. 4"]
}

test "a musician who is picked in the outline can be aimed with the arrows" {
  tab = open_tab("/")
  tab.click(outline_row(3))
  tab.press("down")
  expect status(tab) == "No. 3 marches down 1."
}

test "Escape lets go of a musician while the outline has the focus" {
  tab = open_tab("/")
  tab.press("3")
  tab.press_in(css("[role=tree]"), "escape")
  expect status(tab).starts_with("Bring the tuba")
}

test "the outline keeps the arrows and the letters for itself" {
  tab = open_tab("/")
  order(tab, 2, "up 1")
  tab.press("3")
  before = status(tab)
  for key in ["down", "right", "up", "left", "r", "u"] { tab.press_in(css("[role=tree]"), key) }
  expect status(tab) == before and tab.count(css(".given")) == 1
}

test "the outline marks whoever is picked, and unfolds just the branches that hide her" {
  tab = open_tab("/")
  for keys in ["down left", "down left"] {
    for key in keys.words() { tab.press_in(css("[role=tree]"), key) }
  }

  expect at_level(tab, 3) == []
  tab.press_in("The field", "5")
  expect at_level(tab, 3) == ["No. 5"]
  expect tab.texts(css("[aria-selected=true] .uniform")) == ["No. 5"]
  tab.press("escape")
  expect tab.count(css("[aria-selected=true]")) == 0
}
