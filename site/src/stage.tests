// The field stays still under a player's hand, in windows that are too short for the whole page.
import test_tabs { css, wait }
import ./screen { handle, middle, open_window, order, picked, scrolled, status, watch }

with test_tabs

test "a level drag makes inning 1's catch in an upright window, and the page stays still" {
  set_time_limit(120s)
  (width, height, is_finger) = each(
    (390, 844, true),
    (375, 667, true),
    (820, 1180, true),
    (960, 1000, false),
    (700, 700, false),
  )
  hand = open_window(width, height, is_finger)
  tab = hand.tab
  tab.set_frame_rate(5)
  (start, size) = (middle(tab, handle(3)), tab.bounding_box(handle(3)).width)
  hand.drag(start, start.plus(3.0 * size, 0.0))
  expect tab.texts(css(".given")) == ["No. 3, right 3"]
  watch(tab)
  expect status(tab) == "Caught in 1 command! That's par, and a star."
  expect scrolled(tab) == 0.0 and tab.is_focused("Next inning")
}

test "on a phone, a tap picks the musician that it lands on, and takes back no command" {
  hand = open_window(390, 844, true)
  tab = hand.tab
  tab.click("Inning 9, not caught yet")
  order(tab, 1, "up 2")
  tab.scroll_by(css("#field"), 0.0, -2000.0)
  hand.tap(middle(tab, handle(5)))
  expect picked(tab) == 5 and tab.texts(css(".given")) == ["No. 1, up 2"]
}

test "on a phone, a tap that slips by a pixel gives no command" {
  hand = open_window(390, 844, true)
  start = middle(hand.tab, handle(3))
  hand.drag(start, start.plus(1.0, 0.0))
  expect picked(hand.tab) == 3 and hand.tab.is_visible("2 commands left")
}

test "on a phone, neither a number key nor a hint scrolls the page" {
  tab = open_window(390, 844, true).tab
  tab.press("3")
  wait(1s)
  expect picked(tab) == 3 and scrolled(tab) == 0.0
  tab.press("escape")
  tab.tap("Hint")
  wait(1s)
  expect status(tab) == "No. 3 marches right 3. That's a catch!" and scrolled(tab) == 0.0
}
