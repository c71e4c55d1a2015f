import test_tabs { BrowserTab, css, open_tab, wait }
import ./innings { puzzles }
import ./screen {
  begin_order, choose_inning, drawn_guides, drawn_places, medals, order, place_of, status,
}

with test_tabs

fn heading(tab: BrowserTab) -> Text { tab.texts(css(".eyebrow")).join("") }

test "a catch over par gets a tick, and one at par gets a star that's never taken away" {
  tab = open_tab("/")
  order(tab, 3, "right 1")
  order(tab, 3, "right 2")
  expect status(tab) == "Caught in 2 commands! Do it in 1 for a star."
  expect medals(tab) == "✓···········"

  tab.click("Restart")
  order(tab, 1, "right 3")
  expect status(tab) == "Caught in 1 command! That's par, and a star."
  expect medals(tab) == "★···········"

  tab.click("Restart")
  order(tab, 3, "right 1")
  order(tab, 3, "right 2")
  expect medals(tab) == "★···········"
}

test "a dropped ball scores nothing, and offers another try" {
  tab = open_tab("/")
  order(tab, 3, "right 1")
  order(tab, 3, "right 1")
  expect medals(tab) == "············" and tab.texts(css(".banner")) == ["THUD."]
  tab.click("Try again")
  expect tab.is_visible("2 commands left") and tab.count(css(".banner")) == 0
}

test "a catch is saved for its own inning alone, even if the player leaves during the march" {
  tab = open_tab("/")
  choose_inning(tab, 2)
  order(tab, 2, "up 1")
  tab.click("Hint")
  expect status(tab).ends_with("That's a catch!") and tab.stored(:local, "scorecard") is none
  tab.click("March!")
  choose_inning(tab, 3)
  wait(2s)
  expect medals(tab) == "·★··········"
  expect tab.stored(:local, "scorecard") == `{"fewest":{"Branch Out":2}}`
}

test "a command that was undone doesn't count in the score" {
  tab = open_tab("/")
  order(tab, 3, "right 1")
  tab.click("Undo")
  order(tab, 3, "right 3")
  expect medals(tab) == "★···········"
}

test "the page comes back with its scores, at the first inning that isn't caught" {
  tab = open_tab("/")
  order(tab, 3, "right 3")
  tab.reload()
  expect medals(tab) == "★···········" and heading(tab) == "Inning 2 · Par 2"
}

test "a scorecard that can't be read is no obstacle" {
  tab = open_tab("/")
  tab.store(:local, "scorecard", "\{\"fewest\": 7")
  tab.reload()
  order(tab, 3, "right 3")
  expect medals(tab) == "★···········"
}

test "two tabs add to the same scorecard" {
  (first, second) = (open_tab("/"), open_tab("/"))
  choose_inning(second, 2)
  order(second, 2, "up 1")
  begin_order(first, 3, "right 3")
  order(second, 2, "right 3")
  expect medals(first) == "★★··········" and medals(second) == "★★··········"
}

test "changing innings in the middle of a march leaves nothing behind" {
  tab = open_tab("/")
  choose_inning(tab, 12)
  begin_order(tab, 1, "down 1")
  wait(100ms)
  choose_inning(tab, 3)
  wait(2s)
  expect drawn_places(tab) == [(4, 1), (2, 2), (6, 6), (2, 5), (5, 7)]
  expect tab.is_disabled("Undo") and tab.is_visible("3 commands left")
  expect tab.count(css(".fence")) == 3 and tab.count(css(".mascot")) == 0
}

test "a click on the inning that's being played doesn't lose the game" {
  tab = open_tab("/")
  order(tab, 3, "right 1")
  choose_inning(tab, 1)
  expect tab.is_visible("1 command left")
}

test "in the handoff, the tuba's arrow is redrawn to his new guide" {
  tab = open_tab("/")
  choose_inning(tab, 3)
  expect drawn_guides(tab) == "2>1 3>1 4>2 5>3"
  order(tab, 2, "right 5")
  expect drawn_places(tab) == [(4, 1), (7, 2), (6, 6), (6, 5), (5, 7)]
  expect drawn_guides(tab) == "2>1 3>1 4>3 5>3"
  expect status(tab) == "No. 2 marches right 5. The tuba is blocked by the fence and adopts No. 3."
}

test "the whole game can be won at par, from the first inning to the last" {
  set_time_limit(300s)
  tab = open_tab("/")
  tab.set_frame_rate(5)
  for inning, puzzle in puzzles {
    if inning > 0 { tab.click("Next inning") }
    expect tab.is_visible(puzzle.title)
    for (number, direction, steps) in puzzle.answer {
      order(tab, number, "{direction.name} {steps}")
    }

    expect place_of(tab, ".plays-tuba") == place_of(tab, "#mark")
  }

  expect medals(tab) == "★".repeat(12) and not tab.is_visible("Next inning")
  expect status(tab).ends_with("That's the ball game: all 12 caught, with 12 stars.")
}
