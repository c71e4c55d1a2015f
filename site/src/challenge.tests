import test_tabs { BrowserTab, css, open_tab }
import ./screen {
  choose_inning, delete_puzzle, drawn, let_think, listed, make_from, make_long_puzzle, medals,
  order, par, status, use_tool,
}

with test_tabs

fn award(tab: BrowserTab) -> Text {
  let_think(tab)
  tab.texts(css(".briefing .award")).join("")
}

fn catch_at_par(tab: BrowserTab) {
  order(tab, 1, "left 2")
  order(tab, 3, "right 7")
  expect status(tab) == "Caught in 2 commands! That's par, and a star."
}

test "a made puzzle plays as an inning does, and leaves its inning alone" {
  tab = open_tab("/")
  inning = drawn(tab)
  make_long_puzzle(tab, "")
  made = drawn(tab)
  tab.click("Play")
  expect drawn(tab) == made and par(tab) == "Par 2"
  expect tab.is_visible("3 commands left") and tab.is_visible("Untitled")
  order(tab, 2, "up 1")
  tab.click("Restart")
  catch_at_par(tab)
  expect award(tab) == "★" and not tab.is_visible("Next inning")
  expect tab.is_visible("Inning 1, not caught yet")
  choose_inning(tab, 1)
  expect drawn(tab) == inning and tab.stored(:local, "scorecard") is none
}

test "hints lead to a catch in a made puzzle, and one over par gets a tick" {
  tab = open_tab("/")
  tab.set_reduced_motion(true)
  make_long_puzzle(tab, "")
  tab.click("Play")
  order(tab, 4, "up 1")
  for _ in 0..2 {
    tab.click("Hint")
    let_think(tab)
    tab.click("March!")
  }

  expect status(tab) == "Caught in 3 commands! Do it in 2 for a star." and award(tab) == "✓"
}

test "a score belongs to the layout, and not to the title" {
  tab = open_tab("/")
  make_long_puzzle(tab, "Walk-Off")
  tab.click("Play")
  catch_at_par(tab)
  expect medals(tab) == "·".repeat(12)
  tab.click("Edit")
  tab.type("Title", "Walk-On")
  expect award(tab) == "★"
  use_tool(tab, "Ring", [(8, 7)])
  expect award(tab) == "" and par(tab) == "Par 3"
  tab.click("Undo")
  expect award(tab) == "★"

  // Undo still reaches the changes from before the game.
  tab.click("Undo")
  expect par(tab) == "Par 1"
}

test "a worse catch leaves the star, which outlasts its puzzle and comes back with the layout" {
  tab = open_tab("/")
  tab.set_reduced_motion(true)
  make_long_puzzle(tab, "Bunt")
  tab.click("Play")
  catch_at_par(tab)
  tab.click("Restart")
  order(tab, 4, "up 1")
  order(tab, 1, "left 2")
  order(tab, 3, "right 7")
  expect status(tab) == "Caught in 3 commands! Do it in 2 for a star."
  expect listed(tab) == ["Bunt Par 2★"]

  delete_puzzle(tab, "Bunt")
  tab.reload()
  make_long_puzzle(tab, "Again")
  expect listed(tab) == ["Again Par 2★"] and medals(tab) == "·".repeat(12)
}

test "a copy of an inning doesn't share its score" {
  tab = open_tab("/")
  order(tab, 3, "right 3")
  make_from(tab, 1)
  expect award(tab) == "" and medals(tab).starts_with("★")
}

test "a puzzle can't be played or shared until it's known to have a par" {
  tab = open_tab("/")
  make_from(tab, 11)
  expect tab.is_disabled("Play")
  expect par(tab) == "Par 4" and tab.is_enabled("Play") and tab.is_enabled("Share")
  use_tool(tab, "Ring", [(1, 1)])
  expect tab.is_disabled("Play")
  expect par(tab) == "No catch in four commands or fewer"
  expect tab.is_disabled("Play") and tab.is_disabled("Share")
}
