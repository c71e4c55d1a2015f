import test_tabs { BrowserTab, css, open_tab }
import ./screen { choose_inning, drawn_guides, drawn_places, order, place_of, select, status }

with test_tabs

const opening_places: List<(Int, Int)> = [(6, 4), (4, 3), (4, 5), (2, 2), (2, 6)]

test "the first screen shows the band, its guides and the mark" {
  tab = open_tab("/")
  expect drawn_places(tab) == opening_places
  expect drawn_guides(tab) == "2>1 3>1 4>2 5>3"
  expect place_of(tab, "#mark") == (5, 6) and place_of(tab, ".plays-tuba") == (2, 6)
  expect tab.is_visible("Inning 1 · Par 1") and tab.is_visible("2 commands left")
  expect tab.is_disabled("Undo") and tab.is_disabled("Restart")
  for inning in 1..=12 { expect tab.is_visible("Inning {inning}, not caught yet") }
}

// Whether just one of these is drawn in the very middle of the square.
fn is_drawn_at(tab: BrowserTab, selector: Str, column: Int, row: Int) -> Bool {
  tab.count(css("{selector}[transform='translate({column * 100 - 50} {row * 100 - 50})']")) == 1
}

test "fences and mascots are drawn on their own squares" {
  tab = open_tab("/")
  choose_inning(tab, 4)
  expect tab.count(css(".mascot")) == 2 and tab.count(css(".fence")) == 3
  for (column, row) in [(3, 1), (6, 5)] { expect is_drawn_at(tab, ".mascot", column, row) }
  for column in 7..=9 { expect is_drawn_at(tab, ".fence", column, 5) }
}

test "a command moves one branch, and uses up a command" {
  tab = open_tab("/")
  order(tab, 2, "right 2")
  expect drawn_places(tab) == [(6, 4), (6, 3), (4, 5), (4, 2), (2, 6)]
  expect tab.texts(css(".given")) == ["No. 2, right 2"]
  expect tab.is_visible("1 command left") and tab.count(css(".stop")) == 1
}

test "bringing the tuba to the mark catches the ball, and ends the game" {
  tab = open_tab("/")
  order(tab, 3, "right 3")
  expect tab.count(css(".ball-caught")) == 1

  // The tuba's square has its middle at (450, 550), and his bell is above it and a little right.
  expect (tab.attribute(css(".ball"), "style") else "").contains("460px 492px")
  select(tab, 3)
  expect tab.count(css(".target")) == 0
}

test "the ball drops when the commands run out, and Undo takes them back one at a time" {
  tab = open_tab("/")
  order(tab, 3, "right 1")
  order(tab, 3, "right 1")
  expect tab.count(css(".ball-dropped")) == 1 and tab.is_visible("0 commands left")
  tab.click("Undo")
  expect drawn_places(tab)[4] == (3, 6) and tab.count(css(".ball-in_play")) == 1
  tab.click("Undo")
  expect drawn_places(tab) == opening_places and tab.is_disabled("Undo")
}

test "Restart puts back the guides as well as the squares" {
  tab = open_tab("/")
  order(tab, 4, "down 4")
  expect drawn_guides(tab) == "2>1 3>1 4>5 5>3"
  tab.click("Restart")
  expect drawn_places(tab) == opening_places and drawn_guides(tab) == "2>1 3>1 4>2 5>3"
  expect tab.is_disabled("Undo")
}

test "the tuba is offered no squares, and a click on the grass lets go of a musician" {
  tab = open_tab("/")
  select(tab, 5)
  expect tab.count(css(".target")) == 0
  select(tab, 1)
  expect tab.count(css(".target")) == 14
  tab.point_at(css(".ground"), 5.0, 5.0)
  tab.click(css(".ground"))
  expect tab.count(css(".target")) == 0
}

test "the page fits a small phone" {
  tab = open_tab("/")
  tab.resize(340, 700)
  choose_inning(tab, 12)
  order(tab, 1, "down 1")
  expect not tab.overflows_horizontally(css("html"))
}

test "a small phone that's held sideways can show the whole field" {
  tab = open_tab("/")
  tab.resize(667, 375)
  expect tab.bounding_box(css("#field")).height <= 375.0
}

test "in a low window, a preview's caption and March! show with the whole field" {
  (width, height) = each((844, 390), (800, 320), (932, 430), (1024, 576), (1024, 600))
  tab = open_tab("/")
  tab.resize(width, height)
  choose_inning(tab, 6)
  tab.click("Hint")
  expect status(tab).ends_with("are blocked too.")
  for scroll in [-2000.0, 2000.0] {
    tab.scroll_by(css("#field"), 0.0, scroll)
    (field, caption) = (tab.bounding_box(css("#field")), tab.bounding_box(css(".caption")))
    expect not field.overlaps(caption)
    for box in [field, caption, tab.bounding_box("March!")] {
      expect box.y >= 0.0 and box.y + box.height <= F64(height)
      expect box.x >= 0.0 and box.x + box.width <= F64(width)
    }
  }

  tab.click("March!")
  expect tab.texts(css(".given")) == ["No. 1, right 5"]
}

// A finger on the field drags a musician, so the page has to be scrolled from somewhere else.
test "in any window, all the squares fit, and a finger has room to scroll" {
  set_time_limit(120s)
  tab = open_tab("/")
  for width in [320, 414, 568, 667, 799, 800, 1024, 1920] {
    for height in [320, 375, 500, 700, 900, 1400] {
      tab.resize(width, height)
      (field, squares) = (tab.bounding_box(css("#field")), tab.bounding_box(css(".ground")))
      expect squares.width <= F64(width) and squares.height <= F64(height)
      expect max(F64(width) - field.width, F64(height) - field.height) >= 80.0
    }
  }
}

test "clicking about at random never breaks the page" {
  set_time_limit(120s)
  tab = open_tab("/")
  tab.set_frame_rate(5)
  tab.run_random_steps(60)
}
