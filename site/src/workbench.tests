// Follow nearest, as the maker of a puzzle sees it.
import test_tabs { css, open_tab }
import ./screen { Drawn, drawn, make_from, order, par, plot, status, use_tool }

with test_tabs

test "in Follow nearest, a tie goes to the lower number" {
  tab = open_tab("/")
  make_from(tab, 6)
  before = drawn(tab)
  tab.click("Follow nearest")
  expect drawn(tab) == Drawn { ..before, guides: "2>1 3>1 4>2 5>2 6>3 7>4 8>5 9>7" }
  expect par(tab) == "Par 2" and status(tab) == "1 guide changed."
}

test "Follow nearest works by its key, takes in the tuba, and is one change to undo" {
  tab = open_tab("/")
  make_from(tab, 8)
  before = drawn(tab)
  expect par(tab) == "Par 3" and before.guides == "2>1 3>1 4>1 5>2 6>3 7>4"
  tab.press("a")
  expect drawn(tab) == Drawn { ..before, guides: "2>3 3>1 4>3 5>2 6>3 7>4" }
  expect par(tab) == "Par 4" and status(tab) == "2 guides changed."
  tab.click("Undo")
  expect drawn(tab) == before and par(tab) == "Par 3" and tab.is_disabled("Undo")
  expect not status(tab).contains("changed")
}

test "the guides from Follow nearest are saved, and go into the link" {
  maker = open_tab("/")
  make_from(maker, 8)
  maker.press("a")
  maker.reload()
  made = drawn(maker)
  expect made.guides == "2>3 3>1 4>3 5>2 6>3 7>4" and par(maker) == "Par 4"
  maker.click("Share")
  path = "/#{maker.value("Link").cut('#').1 else panic("it has a fragment")}"

  friend = open_tab(path, browser: "friend")
  friend.set_reduced_motion(true)
  expect par(friend) == "Par 4" and drawn(friend) == made
  for march in ["up 1", "right 2", "down 5", "left 6"] { order(friend, 1, march) }
  expect status(friend) == "Caught in 4 commands! That's par, and a star."
}

test "Follow nearest sees over a fence but not a mascot, and leaves no idle change to undo" {
  tab = open_tab("/")
  make_from(tab, 1)
  use_tool(tab, "Remove", [(4, 3), (2, 2)])
  use_tool(tab, "Musician", [(3, 2)])
  bare = drawn(tab)
  expect bare.guides == "2>1 3>2 4>1"
  obstacle = each("Fence", "Mascot")
  use_tool(tab, obstacle, [(4, 4)])
  before = drawn(tab)
  tab.click("Follow nearest")
  if obstacle == "Fence" {
    expect drawn(tab) == Drawn { ..before, guides: "2>1 3>2 4>2" }
    expect status(tab) == "1 guide changed."
  } else {
    expect drawn(tab) == before and status(tab) == "No guide changed."
    tab.click("Undo")
    expect drawn(tab) == bare
  }
}

test "in Follow nearest, one who sees nobody keeps her guide" {
  tab = open_tab("/")
  make_from(tab, 1)
  use_tool(tab, "Mascot", [(3, 2), (2, 3), (3, 3), (4, 4)])
  use_tool(tab, "Guide", [(2, 2), (4, 5)])
  tab.click("Follow nearest")
  expect drawn(tab).guides == "2>1 3>1 4>3 5>3" and status(tab) == "No guide changed."
}

test "Follow nearest lets go of what's held, and its count stays until the next thing is done" {
  tab = open_tab("/")
  make_from(tab, 8)
  use_tool(tab, "Guide", [(4, 4)])
  tab.click("Follow nearest")
  expect tab.count(css(".held")) == 0 and status(tab) == "2 guides changed."
  tab.click(plot(4, 4))
  expect status(tab) == "Pick a guide for No. 2."
}
