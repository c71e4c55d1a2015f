import test_tabs { BrowserTab, css, open_tab }
import ./commentary { describe_march }
import ./innings { puzzles }
import ./march
import ./screen {
  choose_inning, drawn_guides, drawn_places, handle, middle, open_window, order, picked, select,
  status, watch,
}

with test_tabs

// Moves the pointer to this many squares from the middle of No. 3's own. The picture is ten squares
// wide, and the field begins half a square in and two and a half down.
fn point_from_drummer(tab: BrowserTab, across: F64, downward: F64) {
  size = tab.bounding_box(css("#field")).width / 10.0
  tab.point_at(css("#field"), (4.0 + across) * size, (7.0 + downward) * size)
}

fn start_drag(tab: BrowserTab) {
  point_from_drummer(tab, 0.0, 0.0)
  tab.pointer_down()
  point_from_drummer(tab, 2.2, -0.8)
}

test "dragging a musician previews her march, and letting go gives the command" {
  tab = open_tab("/")
  start_drag(tab)
  expect status(tab) == "No. 3 marches right 2." and tab.is_visible("2 commands left")
  tab.pointer_up()
  watch(tab)
  expect drawn_places(tab) == [(6, 4), (4, 3), (6, 5), (2, 2), (4, 6)]
}

test "a drag that comes back to where it began costs nothing" {
  tab = open_tab("/")
  start_drag(tab)
  point_from_drummer(tab, 0.3, 0.0)
  tab.pointer_up()
  expect tab.is_visible("2 commands left")
}

test "a drag is called off by Escape, or by picking someone else" {
  tab = open_tab("/")
  start_drag(tab)
  tab.press(each("escape", "2"))
  point_from_drummer(tab, 3.0, 0.0)
  tab.pointer_up()
  expect tab.is_visible("2 commands left")
}

test "a drag that was called off doesn't come back when she's picked again" {
  tab = open_tab("/")
  start_drag(tab)
  tab.press("escape")
  tab.press("h")
  tab.pointer_up()
  expect tab.is_visible("2 commands left")
}

test "a press on a musician once the ball is down doesn't turn into a drag later" {
  tab = open_tab("/")
  order(tab, 3, "right 3")
  point_from_drummer(tab, 3.0, -0.4)
  tab.pointer_down()
  tab.pointer_up()
  tab.click("Restart")
  tab.click("Hint")
  point_from_drummer(tab, 0.0, 0.4)
  expect status(tab) == "No. 3 marches right 3. That's a catch!"
}

test "however a drag is ended, its pointer changes nothing afterward" {
  ending = each("escape", "2", "3", "u", "r", "h", "enter")
  tab = open_tab("/")
  tab.set_reduced_motion(true)
  size = tab.bounding_box(handle(3)).width
  for pick in ["3", "h"] {
    for is_still_down in [false, true] {
      tab.press("r")
      tab.point_at(handle(3), 0.15 * size, 0.3 * size)
      tab.pointer_down()
      point_from_drummer(tab, 2.0, 0.0)
      tab.press(ending)
      if not is_still_down { tab.pointer_up() }
      tab.press(pick)

      before = (status(tab), tab.texts(css(".given")))
      tab.point_at(handle(3), 0.85 * size, 0.3 * size)
      if is_still_down { tab.pointer_up() } else { tab.right_click(handle(3)) }
      expect (status(tab), tab.texts(css(".given"))) == before
    }
  }
}

test "a touch that's interrupted gives no command, and the next one works" {
  tab = open_window(1280, 800, is_finger: true).tab
  size = tab.bounding_box(css(".ground")).width / 9.0
  tab.finger_down(handle(3), size / 2.0, size / 2.0)
  tab.finger_move(css(".ground"), 4.5 * size, 4.5 * size)
  expect status(tab) == "No. 3 marches right 1."
  tab.cancel_touch()
  expect tab.is_visible("2 commands left") and tab.count(css(".ghost-mark")) == 0

  tab.finger_down(handle(3), size / 2.0, size / 2.0)
  tab.finger_move(css(".ground"), 3.5 * size, 5.5 * size)
  tab.finger_up()
  expect tab.texts(css(".given")) == ["No. 3, down 1"]
}

test "a double click on a square gives one command" {
  tab = open_tab("/")
  tab.click(handle(3))
  tab.double_click("No. 3, right 1")
  watch(tab)
  expect tab.texts(css(".given")) == ["No. 3, right 1"]
}

test "a click on a bandmate's number picks her, and one on the diamond beside it is a command" {
  hand = open_window(1280, 800)
  tab = hand.tab
  choose_inning(tab, 2)
  number = css("#figure-3 .uniform")
  for down in [-0.4, 0.0, 0.4] {
    select(tab, 2)
    hand.tap(middle(tab, number).plus(0.0, down * tab.bounding_box(number).height))
    expect picked(tab) == 3 and tab.is_visible("3 commands left")
  }

  select(tab, 2)
  hand.tap(middle(tab, css("[aria-label='No. 2, right 4'] .bump")))
  watch(tab)
  expect tab.texts(css(".given")) == ["No. 2, right 4"]
  expect drawn_places(tab)[1] == (6, 4) and drawn_guides(tab).starts_with("2>3 ")
}

test "whoever is picked, nothing that gives a command covers anyone's face or number" {
  set_time_limit(120s)
  (width, height) = each((1280, 800), (320, 568))
  tab = open_window(width, height).tab
  for inning in 1..=puzzles.size {
    choose_inning(tab, inning)
    features = tab.bounding_boxes(css(".figure .uniform, .figure [class^=skin]"))
    for number in 1..=tab.count(css(".handle")) {
      tab.press("{number}")
      if tab.count(css(".target")) == 0 { continue }
      for target in tab.bounding_boxes(css(".target")) {
        expect not features.any(feature => feature.overlaps(target))
      }
    }
  }
}

// Inning 2 has diamonds on bandmates' squares, and inning 6 has dots on followers'.
test "on a phone, a finger can pick any bandmate by her number, and use the mark on her square" {
  set_time_limit(300s)
  inning = each(2, 6)
  hand = open_window(390, 844, is_finger: true)
  tab = hand.tab
  choose_inning(tab, inning)
  game = puzzles[inning - 1].start()
  for musician in 0..game.band.size() {
    if musician == game.tuba { continue }
    for command in march.options(game.band, musician) {
      offset =
        (command.direction.across * command.steps, command.direction.downward * command.steps)
      from = game.band.squares[musician]
      bandmate =
        game.band.squares.find_where(square => square.offset_from(from) == offset) else continue
      target = "[aria-label='{describe_command(command)}']"
      tab.press("{musician + 1}")
      hand.tap(middle(tab, css("{target} :is(.dot, .bump)")))
      expect status(tab) == describe_march(Forecast(game.band, command), game.tuba)
      hand.tap(middle(tab, css("#figure-{bandmate + 1} .uniform")))
      expect picked(tab) == bandmate + 1 and tab.count(css(".given")) == 0
    }
  }
}
