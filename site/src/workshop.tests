import test_tabs { BrowserTab, css, open_tab }
import ./screen {
  Drawn, drawn, listed, make_from, open_window, order, outline_row, par, plot, status, use_tool,
}

with test_tabs

test "the editor opens on the starting position, and leaves the inning as it was" {
  tab = open_tab("/")
  start = drawn(tab)
  order(tab, 3, "right 1")
  played = drawn(tab)
  tab.click("Make a puzzle")
  expect drawn(tab) == start and tab.is_disabled("Undo")
  use_tool(tab, "Fence", [(1, 1)])
  tab.click("Done")
  expect drawn(tab) == played and tab.is_visible("1 command left")
}

fn shadow_radius(tab: BrowserTab) -> Text? { tab.attribute(css("#mark .shadow"), "r") }

test "the ball's shadow grows as it falls, and is at its smallest in the editor" {
  tab = open_tab("/")
  expect shadow_radius(tab) == "12"
  order(tab, 3, "right 1")
  expect shadow_radius(tab) == "22"
  tab.click("Make a puzzle")
  expect shadow_radius(tab) == "12"
  tab.click("Done")
  expect shadow_radius(tab) == "22"
}

test "each tool changes the field, and Undo takes back each change" {
  tab = open_tab("/")
  make_from(tab, 1)
  var earlier = List<Drawn>()
  steps: List<(Text, List<(Int, Int)>)> = [
    ("Musician", [(9, 1)]),
    ("Fence", [(1, 1)]),
    ("Mascot", [(1, 7)]),
    ("Move", [(1, 7), (2, 7)]),
    ("Ring", [(8, 6)]),
    ("Guide", [(4, 3), (9, 1)]),
    ("Tuba", [(2, 2)]),
    ("Remove", [(4, 5)]),
  ]

  for (tool, squares) in steps {
    earlier.push(drawn(tab))
    use_tool(tab, tool, squares)
  }

  expect drawn(tab) == Drawn {
    places: [(6, 4), (4, 3), (2, 2), (2, 6), (9, 1)],
    guides: "2>5 3>2 4>1 5>1",
    tuba: (2, 2),
    ring: (8, 6),
    fences: 1,
    mascots: 1,
  }

  expect tab.name_of(plot(2, 7)) == "Column 2, row 7: a mascot"
  expect tab.texts(css(".lineup .uniform")) == ["No. 1", "No. 4", "No. 5", "No. 2", "No. 3"]

  earlier.push(drawn(tab))
  tab.click("Clear obstacles")
  expect tab.count(css(".fence, .mascot")) == 0
  for before in earlier.reversed() {
    tab.click("Undo")
    expect drawn(tab) == before
  }

  expect tab.is_disabled("Undo")
}

test "an edit that breaks a rule is refused with its reason, and changes nothing" {
  tab = open_tab("/")
  make_from(tab, 1)
  before = drawn(tab)
  refused: List<(Text, List<(Int, Int)>, Text)> = [
    ("Guide", [(4, 3), (2, 2)], "Guides can't go round in a circle"),
    ("Guide", [(6, 4), (4, 5)], "No. 1 is the leader, and follows nobody."),
    ("Tuba", [(6, 4)], "No. 1 is the leader, and is never the tuba."),
    ("Remove", [(6, 4)], "No. 1 is the leader, and can't be removed."),
    ("Remove", [(2, 6)], "The tuba can't be removed."),
    ("Move", [(4, 3), (4, 5)], "No two musicians or obstacles can share a square."),
    ("Fence", [(5, 6)], "The ring can't lie under a fence or a mascot."),
    ("Ring", [(2, 6)], "The ring can't lie under the tuba."),
  ]

  for (tool, squares, reason) in refused {
    use_tool(tab, tool, squares)
    expect status(tab).starts_with("Not allowed. {reason}")
    expect drawn(tab) == before and tab.is_disabled("Undo")
  }
}

test "the Guide tool works through the outline, and refuses a circle there too" {
  tab = open_tab("/")
  make_from(tab, 1)
  tab.click("Guide")
  tab.click(outline_row(5))
  expect status(tab) == "Pick a guide for the tuba."
  tab.click(outline_row(4))
  expect drawn(tab).guides == "2>1 3>1 4>2 5>4" and par(tab) == "Par 1"
  tab.click(outline_row(2))
  tab.click(outline_row(5))
  expect status(tab).starts_with("Not allowed. Guides can't go round in a circle")
  expect drawn(tab).guides == "2>1 3>1 4>2 5>4"
}

test "a drag moves a piece with any tool, or sets a guide, and can be called off" {
  tab = open_tab("/")
  make_from(tab, 1)
  tab.drag(plot(5, 6), plot(8, 6))
  tab.click("Fence")
  tab.drag(plot(4, 3), plot(1, 1))
  tab.click("Guide")
  tab.drag(plot(2, 6), plot(1, 1))
  after = drawn(tab)
  expect (after.ring, after.places[1], after.fences) == ((8, 6), (1, 1), 0)
  expect after.guides == "2>1 3>1 4>2 5>2"

  tab.click("Move")
  tab.drag(plot(1, 1), css("h1"))
  expect drawn(tab) == after and tab.count(css(".held")) == 0
}

test "a finger can tap and drag, and a touch that's interrupted changes nothing" {
  tab = open_window(1280, 800, is_finger: true).tab
  tab.tap("Make a puzzle")
  tab.tap(plot(2, 6))
  expect status(tab) == "Pick a square for the tuba."
  tab.tap(plot(1, 7))
  expect drawn(tab).tuba == (1, 7)
  for is_interrupted in [true, false] {
    tab.finger_down(plot(5, 6), 9.0, 9.0)
    tab.finger_move(plot(8, 6), 9.0, 9.0)
    if is_interrupted { tab.cancel_touch() } else { tab.finger_up() }
    expect drawn(tab).ring == if is_interrupted { (5, 6) } else { (8, 6) }
  }
}

test "a title takes 40 characters, and no more" {
  tab = open_tab("/")
  make_from(tab, 1)
  longest = "é🎺".repeat(20)
  tab.type("Title", longest)
  expect tab.value("Title") == longest and not status(tab).starts_with("Not allowed.")
  tab.type("Title", "{longest}!")
  expect tab.value("Title") == longest
  expect status(tab) == "Not allowed. A title has 40 characters at most."
}

test "the editor and My puzzles fit a small phone, and the field stays put as par changes" {
  tab = open_tab("/")
  tab.resize(320, 1000)
  make_from(tab, 11)
  tab.type("Title", "W".repeat(40))
  expect par(tab) == "Par 4"
  field = tab.bounding_box(css("#field"))
  use_tool(tab, "Ring", [(1, 1)])
  expect par(tab).starts_with("No catch") and tab.bounding_box(css("#field")) == field
  expect not tab.overflows_horizontally(css("html"))
  expect listed(tab).size == 1 and not tab.overflows_horizontally(css(".library"))
}

test "editing at random never breaks the page" {
  set_time_limit(120s)
  tab = open_tab("/")
  tab.set_frame_rate(5)
  make_from(tab, 4)
  tab.run_random_steps(60)
}
