import test_tabs { BrowserTab, css, open_tab }
import ./screen { Drawn, drawn, make_from, place_of, plot, press_all, status }

with test_tabs

fn open_editor() -> BrowserTab {
  tab = open_tab("/")
  tab.press_in("Make a puzzle", "enter")
  tab
}

test "every change can be made with the keyboard alone" {
  tab = open_editor()
  start = drawn(tab)

  // The cursor begins on the ring.
  press_all(tab, "enter right right enter r right space")
  press_all(tab, "n up enter f up enter m up enter up enter delete")
  press_all(tab, "g 2 enter 6 enter t 4 enter x 3 enter v 1 enter down enter")
  expect drawn(tab) == Drawn {
    places: [(6, 5), (4, 3), (2, 2), (2, 6), (8, 5)],
    guides: "2>5 3>2 4>1 5>1",
    tuba: (2, 2),
    ring: (8, 6),
    fences: 1,
    mascots: 1,
  }

  expect tab.texts(css(".whereabouts")) == ["Column 6, row 5: No. 1"]

  press_all(tab, "u ctrl+z u ctrl+z u ctrl+z u ctrl+z u ctrl+z u")
  expect drawn(tab) == start and tab.is_disabled("Undo")
}

test "the cursor stops at the wall, and a key that's held down presses just once" {
  tab = open_editor()
  press_all(tab, "down down down 9 f")
  expect place_of(tab, "#cursor") == (5, 7)
  tab.key_down("enter")
  tab.key_repeat("enter")
  tab.key_up("enter")
  expect drawn(tab).fences == 1 and status(tab) == "Pick a square for a fence."
}

test "holding down the key for Follow nearest is one press" {
  tab = open_tab("/")
  make_from(tab, 8)
  tab.key_down("a")
  tab.key_repeat("a")
  tab.key_up("a")
  expect status(tab) == "2 guides changed."
}

test "Escape and Undo let go of what's held, and call off a drag" {
  tab = open_editor()
  press_all(tab, "f up enter v")
  ring = drawn(tab).ring
  key = each("escape", "u")
  press_all(tab, "down enter {key} right enter")
  expect drawn(tab).ring == ring

  tab.hover(plot(5, 6))
  tab.pointer_down()
  tab.hover(plot(8, 6))
  tab.press(key)
  tab.pointer_up()
  expect drawn(tab).ring == ring
}

test "keys that are typed in the title are only text, and none reaches the inning" {
  tab = open_tab("/")
  press_all(tab, "2 up enter")
  tab.click("Make a puzzle")
  press_all(tab, "r up enter h")
  before = drawn(tab)
  tab.type("Title", "fun 2 x")
  press_all(tab, "left backspace enter")
  expect tab.value("Title") == "fun 2x" and drawn(tab) == before
  tab.click("Done")
  expect tab.texts(css(".given")) == ["No. 2, up 1"]
}
