import test_tabs { css, open_tab }
import ./innings { puzzles }
import ./screen {
  arrow_end, choose_inning, drawn_guides, drawn_places, open_window, order, place_of, select,
  status, watch,
}

with test_tabs

test "selecting a musician lights her branch, and says who is in it" {
  tab = open_tab("/")
  select(tab, 1)
  expect tab.count(css(".lit")) == 5
  expect status(tab) == "No. 1 has 4 followers. The tuba goes with her. Pick a dot to march to."
  select(tab, 2)
  expect tab.count(css(".lit")) == 2
  expect status(tab) == "No. 2 has 1 follower. Pick a dot to march to."
  select(tab, 5)
  expect status(tab) == "The tuba refuses to break formation. Try moving his guide, No. 3."
}

test "a preview moves nobody, and shows just what the command then does" {
  tab = open_tab("/")
  select(tab, 3)
  tab.hover("No. 3, left 3")
  expect drawn_places(tab)[2] == (4, 5) and tab.is_visible("2 commands left")
  expect tab.texts(css(".ghost-mark")) == ["3", "5"] and tab.texts(css(".blocked")) == ["5"]
  expect place_of(tab, "#ghost-3") == (1, 5) and place_of(tab, "#ghost-5") == (1, 6)
  told = "No. 3 marches left 3. The tuba is blocked by the wall and keeps No. 3."
  expect status(tab) == told

  tab.click("No. 3, left 3")
  watch(tab)
  expect drawn_places(tab) == [(6, 4), (4, 3), (1, 5), (2, 2), (1, 6)]
  expect status(tab) == told and tab.count(css(".ghost-mark")) == 0
}

test "in each inning, the band goes to its chalk marks, and Undo draws it as it was" {
  set_time_limit(300s)
  inning = each(0..puzzles.size)
  tab = open_tab("/")
  tab.set_reduced_motion(true)
  choose_inning(tab, inning + 1)
  var earlier = List<(List<(Int, Int)>, Text)>()
  for (number, direction, steps) in puzzles[inning].answer {
    var places = drawn_places(tab)
    earlier.push((places, drawn_guides(tab)))
    target = "No. {number}, {direction.name} {steps}"
    select(tab, number)
    tab.hover(target)
    for uniform in tab.texts(css(".ghost-mark")).filter_map(text => text.to_int()) {
      places[uniform - 1] = place_of(tab, "#ghost-{uniform}")
    }

    tab.click(target)
    expect drawn_places(tab) == places
  }

  for before in earlier.reversed() {
    tab.click("Undo")
    expect (drawn_places(tab), drawn_guides(tab)) == before
  }

  expect tab.is_disabled("Undo")
}

test "a change of guide is previewed as an arrow, which goes when the pointer leaves" {
  tab = open_tab("/")
  select(tab, 3)
  expect tab.count(css(".bump")) == 2
  tab.hover("No. 3, up 2")
  expect status(tab) == "No. 3 marches up 1. No. 3 is blocked by No. 2 and adopts No. 2."
  expect tab.count(css(".tone-planned")) == 1 and drawn_guides(tab) == "2>1 3>1 4>2 5>3"
  tab.hover(css("h1"))
  expect tab.count(css(".tone-planned")) == 0
}

test "a previewed arrow points at where the new guide will be, and not where she is" {
  tab = open_tab("/")
  choose_inning(tab, 10)
  select(tab, 1)
  tab.hover("No. 1, up 4")
  expect place_of(tab, "#figure-2") == (3, 6) and place_of(tab, "#ghost-2") == (3, 5)
  expect arrow_end(tab, ".tone-planned") == (3, 5)
}

test "each dot is on the square that its command marches to" {
  tab = open_tab("/")
  select(tab, 3)
  expect place_of(tab, "[aria-label='No. 3, right 3']") == (7, 5)
  expect place_of(tab, "[aria-label='No. 3, up 1']") == (4, 4)
}

test "a finger previews with its first tap, and marches with its second" {
  tab = open_window(1280, 800, is_finger: true).tab
  tab.tap("No. 3, snare drum")
  tab.tap("No. 3, right 3")
  expect status(tab) == "No. 3 marches right 3. That's a catch!"
  tab.tap("No. 3, right 1")
  expect tab.is_visible("2 commands left")
  tab.tap("No. 3, right 1")
  expect tab.is_visible("1 command left")
}

test "a finger can also march by the button under the field" {
  tab = open_window(1280, 800, is_finger: true).tab
  tab.tap("No. 3, snare drum")
  tab.tap("No. 3, down 1")
  tab.tap("March!")
  expect tab.texts(css(".given")) == ["No. 3, down 1"] and not tab.is_visible("March!")
}

test "a musician who is boxed in isn't said to have dots" {
  tab = open_tab("/")
  choose_inning(tab, 6)
  order(tab, 1, "right 5")
  select(tab, 5)
  expect tab.count(css(".target")) == 0
  expect status(tab) == "No. 5 has 1 follower. The tuba goes with her. She has no room to march."
}
