import test_tabs { css, open_blank_tab, open_tab, role, wait }
import ./design { Design }
import ./helpers { forged }
import ./innings { puzzles }
import ./layout { Chart }
import ./packing { pack }
import ./screen {
  all_saved, drawn, let_think, listed, make_from, make_long_puzzle, order, par, press_all, status,
  store_puzzle, use_tool,
}

with test_tabs

test "My puzzles lists them by title, with par and medal, and survives a reload" {
  tab = open_tab("/")
  tab.set_reduced_motion(true)
  expect listed(tab) == [] and tab.has_text(css(".library"), "nothing here yet")
  tab.click("Close")
  make_long_puzzle(tab, "Walk-Off")
  tab.click("Play")
  order(tab, 1, "left 2")
  order(tab, 3, "right 7")
  make_from(tab, 11)
  use_tool(tab, "Ring", [(1, 1)])
  make_from(tab, 7)
  tab.type("Title", "balk")
  tab.click("Done")
  rows: List<Text> = [
    "balk Par 3",
    "Untitled No catch in four commands or fewer",
    "Walk-Off Par 2★",
  ]
  expect listed(tab) == rows
  tab.reload()
  expect listed(tab) == rows
  expect tab.is_disabled("Play Untitled") and tab.is_disabled("Share Untitled")
  tab.click("Play Walk-Off")
  expect tab.is_visible("3 commands left") and drawn(tab).ring == (8, 6)
  expect not tab.is_visible(role(:dialog)) and tab.is_focused("The field")
  tab.click("My puzzles")
  tab.click("Edit Untitled")
  expect drawn(tab).ring == (1, 1) and tab.is_focused("The field, to edit")
}

test "after a reload, unfinished work is still in the editor" {
  tab = open_tab("/")
  make_from(tab, 11)
  tab.type("Title", "Too Far")
  use_tool(tab, "Ring", [(1, 1), (2, 2)])
  tab.click("Undo")
  work = drawn(tab)
  tab.reload()
  expect drawn(tab) == work and work.ring == (1, 1) and tab.value("Title") == "Too Far"
  expect par(tab) == "No catch in four commands or fewer"
  tab.click("Done")
  tab.reload()
  expect tab.is_visible("Inning 1 · Par 1") and listed(tab).size == 1
}

test "a look at the editor leaves nothing in the list, but a change or a game does" {
  tab = open_tab("/")
  for _ in 0..3 {
    tab.click("Make a puzzle")
    tab.click("Done")
  }

  expect listed(tab) == []
  tab.click("Close")
  tab.click("Make a puzzle")
  use_tool(tab, "Fence", [(1, 1)])
  expect listed(tab) == ["Untitled Par 1"]
  tab.click("Close")
  tab.click("Make a puzzle")
  let_think(tab)
  tab.click("Play")
  expect listed(tab) == ["Untitled Par 1", "Untitled Par 1"]
}

test "a new puzzle joins the list once it's titled, shared or changed, even if that's undone" {
  tab = open_tab("/")
  make_from(tab, 6)
  let_think(tab)
  way = each("title", "share", "undone")
  match way {
    "title" => tab.type("Title", "Named")
    "share" => tab.click("Share")
    else => press_all(tab, "a u")
  }

  tab.reload()
  expect tab.is_visible("The field, to edit")
  expect listed(tab) == [if way == "title" { "Named Par 2" } else { "Untitled Par 2" }]
}

test "edits that are refused or change nothing save nothing, and a reload shows the innings" {
  tab = open_tab("/")
  make_long_puzzle(tab, "Kept")
  tab.click("Follow nearest")
  saved = all_saved(tab)
  tab.click("Make a puzzle")
  press_all(tab, "u a")
  use_tool(tab, "Ring", [(8, 6), (2, 6)])
  use_tool(tab, "Guide", [(2, 6), (4, 5)])
  tab.paste("Title", "x".repeat(41))
  expect status(tab) == "Not allowed. A title has 40 characters at most."
  expect all_saved(tab) == saved
  tab.reload()
  expect tab.is_visible("Inning 1 · Par 1") and not tab.is_visible(role(:alert))
  expect listed(tab) == ["Kept Par 2"]
}

test "an untouched puzzle that's in the list already stays, through another look at it" {
  tab = open_tab("/")
  store_puzzle(tab, "a", pack(Design { title: "", layout: puzzles[0].layout() }))
  tab.visit("/#edit=a")
  tab.reload()
  tab.click("Done")
  expect listed(tab) == ["Untitled Par 1"]
}

test "deleting asks first, and takes just that puzzle off the list and the field" {
  tab = open_tab("/")
  make_long_puzzle(tab, "Kept")
  make_long_puzzle(tab, "Doomed")
  if each(false, true) { tab.click("Play") }
  tab.click("My puzzles")
  tab.click("Delete Doomed")
  tab.click("Cancel")
  expect listed(tab) == ["Doomed Par 2", "Kept Par 2"]
  tab.click("Delete Doomed")
  tab.click("Delete")
  expect listed(tab) == ["Kept Par 2"]
  tab.click("Close")
  expect tab.is_visible("Inning 1 · Par 1")
  tab.reload()
  expect listed(tab) == ["Kept Par 2"]
}

test "a saved puzzle that breaks a rule can only be deleted, and harms no other" {
  chart = puzzles[0].layout().chart()
  tab = open_tab("/")
  store_puzzle(tab, "a", forged(Chart { ..chart, guides: [none, 3, 0, 1, 2] }))
  store_puzzle(tab, "b", forged(chart))
  tab.visit("/#edit=a")
  expect tab.is_visible("Inning 1 · Par 1")
  expect listed(tab) == ["A damaged puzzle Delete", "Forged Par 1"]
}

test "two tabs that edit at once lose none of each other's work" {
  (first, second) = (open_tab("/"), open_tab("/"))
  make_long_puzzle(first, "Both")
  make_long_puzzle(second, "Mine")
  use_tool(first, "Mascot", [(9, 1)])
  second.click("My puzzles")
  second.click("Edit Both")
  use_tool(second, "Fence", [(1, 1)])
  expect drawn(first).fences == 1 and first.is_disabled("Undo")
  use_tool(first, "Mascot", [(9, 2)])
  expect drawn(second) == drawn(first) and (drawn(first).fences, drawn(first).mascots) == (1, 2)
  expect listed(first).size == 2
}

test "with no room to save, the page says so, and the work can still be played" {
  tab = open_tab("/")
  tab.set_storage_full(true)
  make_long_puzzle(tab, "Homeless")
  expect tab.is_visible(role(:alert)) and tab.value("Title") == "Homeless"
  tab.click("Play")
  tab.click("Edit")
  expect drawn(tab).ring == (8, 6)
}

test "the warning shows once for any failed saves, and comes back with the next after OK" {
  tab = open_tab("/")
  tab.set_storage_full(true)
  make_long_puzzle(tab, "Homeless")
  for column in [1, 2] {
    expect tab.has_text(role(:alert), "Your changes couldn't be saved on this device.")
    tab.click("OK")
    wait(1s)
    expect not tab.is_visible(role(:alert)) and not tab.is_visible("OK")
    use_tool(tab, "Fence", [(column, 1), (column, 7)])
  }

  expect tab.count(css("button", text: "OK")) == 1
}

test "work that there was no room for outlasts another tab's save, and goes with the next one" {
  (tab, other) = (open_tab("/"), open_tab("/"))
  tab.set_storage_full(true)
  make_long_puzzle(tab, "Homeless")
  expect tab.count(css("button", text: "OK")) == 1
  tab.set_storage_full(false)
  make_long_puzzle(other, "Lucky")
  expect listed(tab) == ["Homeless Par 2", "Lucky Par 2"] and listed(other) == ["Lucky Par 2"]
  tab.click("Delete Lucky")
  tab.click("Delete")
  wait(1s)
  expect listed(other) == ["Homeless Par 2"] and not tab.is_visible("OK")
}

test "puzzles with the same title are listed in the order that they were made" {
  tab = open_tab("/")
  for column in [8, 3, 8, 8, 3] {
    make_from(tab, 1)
    use_tool(tab, "Ring", [(column, 6)])
    wait(1s)
  }

  tab.reload()
  expect listed(tab).map(row => row.replace("Untitled Par ", "")) == ["2", "1", "2", "2", "1"]
}

test "the last of hundreds of puzzles can be scrolled to and played" {
  set_time_limit(120s)
  layout = puzzles[0].layout()
  tab = open_blank_tab()
  for i in 0..300 {
    store_puzzle(tab, "{i}", pack(Design { title: "No. {i.zero_pad(3)}", layout }))
  }

  tab.visit("/")
  expect listed(tab).first() == "No. 000 Par 1"
  for _ in 0..3 { tab.scroll_by(css(".library table"), 0.0, 50000.0) }
  tab.click("Play No. 299")
  expect tab.texts(css(".briefing h2")) == ["No. 299"]
}
