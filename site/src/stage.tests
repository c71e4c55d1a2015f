// The field stays still under a player's hand, in windows that are too short for the whole page.
import random
import test_tabs { css, wait }
import ./commentary { describe_command }
import ./innings { puzzles }
import ./march
import ./screen {
  Hand, choose_inning, handle, middle, open_window, order, outline_row, picked, press_all, scrolled,
  status, watch,
}

with test_tabs

test "a level drag makes inning 1's catch in an upright window, and the page stays still" {
  set_time_limit(120s)
  (width, height, is_finger) = each(
    (390, 844, true),
    (375, 667, true),
    (820, 1180, true),
    (960, 1000, false),
    (700, 700, false),
  )
  hand = open_window(width, height, is_finger: is_finger)
  tab = hand.tab
  tab.set_frame_rate(5)
  (start, size) = (middle(tab, handle(3)), tab.bounding_box(handle(3)).width)
  hand.drag(start, start.plus(3.0 * size, 0.0))
  expect tab.texts(css(".given")) == ["No. 3, right 3"]
  watch(tab)
  expect status(tab) == "Caught in 1 command! That's par, and a star."
  expect scrolled(tab) == 0.0 and tab.is_focused("Next inning")
}

test "on a phone, a tap picks the musician that it lands on, and takes back no command" {
  hand = open_window(390, 844, is_finger: true)
  tab = hand.tab
  choose_inning(tab, 9)
  order(tab, 1, "up 2")
  tab.scroll_by(css("#field"), 0.0, -2000.0)
  hand.tap(middle(tab, handle(5)))
  expect picked(tab) == 5 and tab.texts(css(".given")) == ["No. 1, up 2"]
}

test "on a phone, a tap that slips by a pixel gives no command" {
  hand = open_window(390, 844, is_finger: true)
  start = middle(hand.tab, handle(3))
  hand.drag(start, start.plus(1.0, 0.0))
  expect picked(hand.tab) == 3 and hand.tab.is_visible("2 commands left")
}

test "on a phone, neither a number key nor a hint scrolls the page" {
  tab = open_window(390, 844, is_finger: true).tab
  tab.press("3")
  wait(1s)
  expect picked(tab) == 3 and scrolled(tab) == 0.0
  tab.press("escape")
  tab.press("h")
  wait(1s)
  expect status(tab) == "No. 3 marches right 3. That's a catch!" and scrolled(tab) == 0.0
}

// Each of the page's layouts, and the sizes at which it changes from one to another.
const windows: List<(Int, Int)> = [
  (320, 568), (390, 844), (667, 375), (700, 700), (799, 500), (800, 320), (820, 1180), (1024, 577),
]

// Scrolls the page by chance, and returns a musician whose middle is then in the window.
fn scroll_to_someone(hand: Hand, height: Int, edit rng: random.Rng) -> Int {
  tab = hand.tab
  number = 1 + rng.below(tab.count(css(".handle")))
  wanted = F64(5 + rng.below(height - 10))
  tab.scroll_by(css("#field"), 0.0, middle(tab, handle(number)).y - wanted)
  number
}

test "in any window, however it's scrolled, no way of picking a musician moves the field" {
  set_time_limit(300s)
  seed = each(0..windows.size)
  (width, height) = windows[seed]
  var rng = random.new(seed)
  hand = open_window(width, height, is_finger: seed % 2 == 1)
  tab = hand.tab
  inning = rng.below(puzzles.size)
  choose_inning(tab, inning + 1)
  for way in ["press", "key", "hint", "press", "key", "outline"] {
    var number = scroll_to_someone(hand, height, edit rng)
    row = outline_row(number)
    if way == "outline" { tab.hover(row) }
    field = tab.bounding_box(css("#field"))
    match way {
      "press" => hand.tap(middle(tab, handle(number)))
      "key" => press_all(tab, "{number} left")
      "outline" => hand.tap(middle(tab, row))
      else => {
        tab.press("h")
        number = puzzles[inning].answer[0].0
      }
    }

    wait(100ms)
    after = tab.bounding_box(css("#field"))
    expect picked(tab) == number and tab.is_focused("The field")

    // A field that was out of view is brought back, so that she can be seen.
    was_in_view = field.y + field.height > 0.0
    expect if was_in_view { after == field } else { after.y > -1.0 }
    tab.press("escape")
  }
}

test "in any window, a drag gives the command that the hand traced, even if the page moves" {
  set_time_limit(300s)
  seed = each(0..windows.size)
  (width, height) = windows[seed]
  var rng = random.new(seed)
  hand = open_window(width, height, is_finger: seed % 2 == 0)
  tab = hand.tab
  tab.set_reduced_motion(true)
  inning = rng.below(puzzles.size)
  game = puzzles[inning].start()
  choose_inning(tab, inning + 1)
  var drags = 0
  while drags < 3 {
    number = scroll_to_someone(hand, height, edit rng)
    options = march.options(game.band, number - 1)
    if number - 1 == game.tuba or options.is_empty() { continue }
    command = options[rng.below(options.size)]
    (start, size) = (middle(tab, handle(number)), tab.bounding_box(handle(number)).width)
    (way, reach) = (command.direction, F64(command.steps) * size)
    end = start.plus(F64(way.across) * reach, F64(way.downward) * reach)
    if not (0.0 < end.x < F64(width) and 0.0 < end.y < F64(height)) { continue }

    hand.press(start)
    if drags == 2 and not hand.is_finger {
      tab.scroll_by(css("#field"), 0.0, if scrolled(tab) > 100.0 { -100.0 } else { 100.0 })
    }

    hand.slide(end)
    hand.lift()
    expect tab.texts(css(".given")) == [describe_command(command)]
    tab.press("u")
    drags += 1
  }
}
