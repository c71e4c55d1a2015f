// A tab doesn't see what another has saved in the last few milliseconds, and the later write to a
// key stands. Here each such tab has a browser to itself, and their writes are merged afterward.
import test_tabs { BrowserTab, open_blank_tab }
import ./change { changed }
import ./helpers { at }
import ./innings { puzzles }
import ./screen { all_saved, let_think, listed }

with test_tabs

// Inning 1, with its ring in another column.
fn packed_with_ring(title: Str, column: Int) -> Text {
  pack(Design { title, layout: changed(puzzles[0].layout(), :move_ring(at(column, 6))) })
}

fn open_alone(browser: Str, saved: [(Text, Text?)], address: Str) -> BrowserTab {
  tab = open_blank_tab(browser: browser)
  for (key, value) in saved { tab.store(:local, key, value) }
  tab.visit(address)
  let_think(tab)
  tab
}

// What's saved once these tabs, which all began with `before`, have been closed.
fn merged(before: [(Text, Text?)], tabs: [BrowserTab]) -> List<(Text, Text?)> {
  var writes: List<(Text, Text?)> = before
  for tab in tabs {
    writes += all_saved(tab).filter(entry => not before.has(entry))
    writes += before
      .filter(((key, _)) => tab.stored(:local, key) is none)
      .map(((key, _)) => (key, none))
    tab.close()
  }

  writes
}

test "five links that open at the same moment are all kept" {
  set_time_limit(120s)
  var tabs = List<BrowserTab>()
  for column in 3..=7 {
    tabs.push(open_alone("{column}", [], "/#puzzle={packed_with_ring("Ring {column}", column)}"))
  }

  expect listed(open_alone("later", merged([], tabs), "/"))
    == ["Ring 3 Par 1", "Ring 4 Par 1", "Ring 5 Par 1", "Ring 6 Par 1", "Ring 7 Par 1"]
}
