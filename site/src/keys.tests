import test_tabs { BrowserTab, css, open_tab, role, wait }
import ./commentary { describe_command }
import ./innings { puzzles }
import ./march
import ./screen { press_all, select, status, watch }

with test_tabs

test "an inning can be won, and the next begun, with the keyboard alone" {
  tab = open_tab("/")
  press_all(tab, "3 up right right right right left")
  expect status(tab) == "No. 3 marches right 3. That's a catch!"
  tab.press("enter")
  watch(tab)
  tab.press("enter")
  expect tab.is_visible("Branch Out")
  press_all(tab, "2 up enter")
  expect tab.texts(css(".given")) == ["No. 2, up 1"]
}

test "a quick player needn't wait for a march to end" {
  tab = open_tab("/")
  press_all(tab, "2 up enter enter 4 down enter")
  expect tab.texts(css(".given")) == ["No. 2, up 1", "No. 4, down 1"]
}

test "keys undo and restart" {
  tab = open_tab("/")
  press_all(tab, "2 up enter 4 down enter")
  tab.press(each("u", "ctrl+z"))
  expect tab.texts(css(".given")) == ["No. 2, up 1"]
  tab.press("r")
  expect tab.count(css(".given")) == 0
}

test "no keys can command the tuba, or a number that nobody wears" {
  tab = open_tab("/")
  press_all(tab, each("5 right enter", "9 right enter", "3 right escape enter"))
  expect tab.is_visible("2 commands left")
}

test "a hint isn't replaced by a dot that appears under the mouse" {
  tab = open_tab("/")
  select(tab, 3)
  tab.hover("No. 3, down 2")
  press_all(tab, "escape h")
  wait(1s)
  expect status(tab) == "No. 3 marches right 3. That's a catch!"
}

// What the caption says after each key, once the inning has been started again.
fn told(tab: BrowserTab, keys: Str) -> List<Text> {
  tab.press("r")
  keys.words().list().map(key => {
    tab.press(key)
    status(tab)
  })
}

test "keys do the same on whichever dot the mouse was left" {
  set_time_limit(120s)
  musician = each(0..4)
  keys = "{musician + 1} right enter u h"
  tab = open_tab("/")
  tab.set_reduced_motion(true)
  without_mouse = told(tab, keys)
  for command in march.options(puzzles[0].start().band, musician) {
    tab.press("{musician + 1}")
    tab.hover(describe_command(command))
    expect told(tab, keys) == without_mouse
  }
}

test "Escape and Ctrl+Z work on every control that takes the focus" {
  set_time_limit(120s)
  tab = open_tab("/")
  tab.set_reduced_motion(true)
  press_all(tab, "2 up enter")
  tab.focus("Sound")
  var controls = List<Text>()
  for _ in 0..tab.count(css("main :is(button, [tabindex='0'])")) {
    controls.push(tab.name_of(css(":focus")))
    tab.press("tab")
  }

  for control in controls {
    press_all(tab, "r 2 up enter 3")
    tab.focus(control)

    // A tooltip takes the first Escape for itself.
    if tab.count(role(:tooltip)) > 0 { tab.press("escape") }
    tab.press("escape")
    expect tab.count(css(".target")) == 0
    tab.press("ctrl+z")
    expect tab.count(css(".given")) == 0
  }
}
