import test_tabs { css, open_tab, wait }
import ./helpers { can_catch }
import ./innings { puzzles }
import ./screen { choose_inning, let_think, order, status }

test "after any first command, hints lead to a catch if anything does" {
  set_time_limit(300s)
  puzzle = puzzles[each(0..puzzles.size)]
  start = puzzle.start()
  for musician in 0..start.band.size() {
    if musician == start.tuba { continue }
    for first in march.options(start.band, musician) {
      var game = copy start
      expect game.give(first) is not none
      while (by_the_book(game, puzzle.solution()) else by_search(game)) is some(command) {
        expect game.give(command) is not none
      }

      if game.outcome() == :caught { continue }
      expect game.commands == [first] and not can_catch(game, game.commands_left())
    }
  }
}

test "a hint is only a preview until it's taken" with test_tabs {
  tab = open_tab("/")
  tab.click("Hint")
  expect status(tab) == "No. 3 marches right 3. That's a catch!"
  expect tab.is_visible("2 commands left")
  tab.click("March!")
  expect tab.texts(css(".given")) == ["No. 3, right 3"] and tab.is_disabled("Hint")
}

test "a hint starts from wherever the band has got to" with test_tabs {
  tab = open_tab("/")
  order(tab, 3, "right 1")
  tab.click("Hint")
  let_think(tab)
  expect status(tab) == "No. 1 marches right 2. That's a catch!"
}

test "when there's no way left, the hint says to undo" with test_tabs {
  tab = open_tab("/")
  order(tab, 3, "up 1")
  tab.click("Hint")
  let_think(tab)
  expect status(tab) == "The band director can't see a way from here. Try undoing a command."
  tab.click("Undo")
  expect status(tab).starts_with("Bring the tuba")
}

test "a hint finds a way that needs every command that's left" with test_tabs {
  tab = open_tab("/")
  choose_inning(tab, 12)
  order(tab, 1, "right 1")
  for _ in 0..4 {
    tab.click("Hint")
    let_think(tab)
    tab.click("March!")
  }

  expect tab.is_visible("0 commands left") and tab.is_visible("Inning 12, caught")
}

test "a search for a hint says so, and is dropped if the player moves on" with test_tabs {
  (key, caption) = each(
    ("u", "Bring the tuba"),
    ("r", "Bring the tuba"),
    ("escape", "Bring the tuba"),
    ("2", "No. 2 has 1 follower"),
  )
  tab = open_tab("/")
  order(tab, 3, each("right 1", "up 1"))
  tab.press("h")
  expect status(tab) == "The band director is thinking…"
  tab.press(key)
  wait(1s)
  expect status(tab).starts_with(caption) and not tab.is_visible("March!")
}

test "a hint for one inning never arrives in another" with test_tabs {
  tab = open_tab("/")
  order(tab, 3, "right 1")
  tab.click("Hint")
  expect status(tab) == "The band director is thinking…"
  choose_inning(tab, 2)
  wait(1s)
  expect status(tab).starts_with("Bring the tuba")
}
