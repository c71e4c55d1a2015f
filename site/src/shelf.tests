// A tab doesn't see what another has saved in the last few milliseconds, and the later write to a
// key stands. Here each such tab has a browser to itself, and their writes are merged afterward.
import codec
import random
import test_tabs { BrowserTab, open_blank_tab }
import ./change { changed }
import ./helpers { at, forged }
import ./innings { puzzles }
import ./layout { Chart }
import ./screen { all_saved, delete_puzzle, let_think, listed, make_long_puzzle }

with test_tabs

// Inning 1, with its ring in another column.
fn packed_with_ring(title: Str, column: Int) -> Text {
  pack(Design { title, layout: changed(puzzles[0].layout(), :move_ring(at(column, 6))) })
}

fn open_alone(browser: Str, saved: [(Text, Text?)], address: Str) -> BrowserTab {
  tab = open_blank_tab(browser: browser)
  for (key, value) in saved { tab.store(:local, key, value) }
  tab.visit(address)
  let_think(tab)
  tab
}

// What's saved once these tabs, which all began with `before`, have been closed.
fn merged(before: [(Text, Text?)], tabs: [BrowserTab]) -> List<(Text, Text?)> {
  var writes: List<(Text, Text?)> = before
  for tab in tabs {
    writes += all_saved(tab).filter(entry => not before.has(entry))
    writes += before
      .filter(((key, _)) => tab.stored(:local, key) is none)
      .map(((key, _)) => (key, none))
    tab.close()
  }

  writes
}

test "five links that open at the same moment are all kept" {
  set_time_limit(120s)
  var tabs = List<BrowserTab>()
  for column in 3..=7 {
    tabs.push(open_alone("{column}", [], "/#puzzle={packed_with_ring("Ring {column}", column)}"))
  }

  expect listed(open_alone("later", merged([], tabs), "/"))
    == ["Ring 3 Par 1", "Ring 4 Par 1", "Ring 5 Par 1", "Ring 6 Par 1", "Ring 7 Par 1"]
}

// Alley, Bunt and Curve, as the page saved them when it kept one list. Bunt was caught at par.
// Saved text counts squares from 0.
fn saved_in_one_list() -> List<(Text, Text?)> {
  band = `"squares":[[5,3],[3,2],[3,4],[1,1],[1,5]],"guides":[null,0,0,1,2]`
  rest = `"field":{"fences":[],"mascots":[]},"tuba":4`
  entries = [("Bunt", 4), ("Alley", 5), ("Curve", 8)].map(((title, column)) => {
    parcel = "\{\"title\":\"{title}\",\"chart\":\{{band},{rest},\"mark\":[{column - 1},5]}}"
    "\"id-{title}\":\"{codec.base64_url(parcel)}\""
  })

  [
    ("my-puzzles", "\{\"packed\":\{{entries.join(",")}}}"),
    ("made-scores", "\{\"fewest\":[[\{{band},{rest},\"mark\":[3,5]},1]]}"),
  ]
}

fn rename(tab: BrowserTab, title: Str, new_title: Str) {
  tab.click("My puzzles")
  tab.click("Edit {title}")
  tab.type("Title", new_title)
}

test "puzzles that were saved in one list still open, and one that's deleted stays gone" {
  tab = open_alone("tab", saved_in_one_list(), "/#edit=id-Alley")
  expect tab.value("Title") == "Alley"
  expect listed(tab) == ["Alley Par 1", "Bunt Par 1★", "Curve Par 2"]
  if each(false, true) {
    tab.click("Close")
    rename(tab, "Alley", "Alley")
  }

  delete_puzzle(tab, "Alley")
  tab.reload()
  expect listed(tab) == ["Bunt Par 1★", "Curve Par 2"]
}

test "a puzzle's own key wins over the old list, and work that's unsaved wins over both" {
  tab = open_alone("tab", saved_in_one_list(), "/")
  rename(tab, "Alley", "Stored")
  tab.set_storage_full(true)
  rename(tab, "Stored", "Unsaved")
  expect listed(tab) == ["Bunt Par 1★", "Curve Par 2", "Unsaved Par 1"]
  tab.reload()
  expect listed(tab) == ["Bunt Par 1★", "Curve Par 2", "Stored Par 1"]
}

test "a puzzle in the old list that breaks a rule can only be deleted, and harms no other" {
  chart = puzzles[0].layout().chart()
  circle = forged(Chart { ..chart, guides: [none, 3, 0, 1, 2] })

  // An older page, in another tab, writes the list.
  tab = open_alone("tab", [], "/")
  tab.store(:local, "my-puzzles", "\{\"packed\":\{\"a\":\"{circle}\",\"b\":\"{forged(chart)}\"}}")
  expect listed(tab) == ["A damaged puzzle Delete", "Forged Par 1"]
  tab.visit("/#edit=a")
  expect tab.is_visible("Inning 1 · Par 1")
  expect listed(tab) == ["A damaged puzzle Delete", "Forged Par 1"]
}

type Save = link | title | play | share | rename_old | rename_new | delete_old | delete_new

test "whatever tabs save at the same moment, and whichever is last, each one's work stands" {
  set_time_limit(300s)
  first = open_alone("first", saved_in_one_list(), "/")
  make_long_puzzle(first, "Dinger")
  make_long_puzzle(first, "Error")
  before = all_saved(first)
  var saves: List<Save> = Save.all, rng = random.new(each(1, 2)), tabs = List<BrowserTab>()
  rng.shuffle(edit saves)
  for save in saves {
    tab = open_alone(save.name, before, "/")
    match save {
      :link => tab.visit("/#puzzle={packed_with_ring("Linked", 6)}")
      :title => make_long_puzzle(tab, "Made")
      :play | :share => {
        tab.click("Make a puzzle")
        let_think(tab)
        tab.click(if save == :play { "Play" } else { "Share" })
      }
      :rename_old => rename(tab, "Bunt", "Bunted")
      :rename_new => rename(tab, "Dinger", "Dinged")
      :delete_old => delete_puzzle(tab, "Alley")
      :delete_new => delete_puzzle(tab, "Error")
    }

    let_think(tab)
    tabs.push(tab)
  }

  expect listed(open_alone("later", merged(before, tabs), "/")) == [
    "Bunted Par 1★", "Curve Par 2", "Dinged Par 2", "Linked Par 1", "Made Par 2", "Untitled Par 1",
    "Untitled Par 1",
  ]
}
