import test_tabs { BrowserTab, becomes_true, css, open_tab, role, wait }
import ./change { changed }
import ./design { Design }
import ./helpers { at, forged }
import ./innings { puzzles }
import ./layout { Chart, Layout }
import ./packing { pack }
import ./screen {
  all_saved, choose_inning, delete_puzzle, drawn, let_think, listed, make_from, make_long_puzzle,
  medals, order, par, press_all, store_puzzle, use_tool,
}

with test_tabs

const odd_title = "Tom & Zoë's <b>#1</b> 100%?"

const not_kept_words = "That address is for editing a puzzle that isn't kept in this browser. In the editor, Share gives a link that anyone can play."

// The layout that `make_long_puzzle` makes.
fn long_puzzle() -> Layout { changed(puzzles[0].layout(), :move_ring(at(8, 6))) }

fn path_for(title: Str) -> Text { "/#puzzle={pack(Design { title, layout: long_puzzle() })}" }

fn title_on_show(tab: BrowserTab) -> Text {
  let_think(tab)
  tab.texts(css(".briefing h2")).join("")
}

test "Share shows the link and copies it, from the editor, the game and the list" {
  tab = open_tab("/")
  make_long_puzzle(tab, odd_title)
  place = each("editor", "game", "list")
  if place == "game" { tab.click("Play") }
  if place == "list" { tab.click("My puzzles") }
  tab.click(if place == "list" { "Share {odd_title}" } else { "Share" })
  link = tab.value("Link")
  expect link.starts_with("http") and link.ends_with(path_for(odd_title))
  tab.click("Copy link")
  expect becomes_true(1s, () => tab.is_visible("Copied.")) and tab.copied() == link
}

test "a link starts exactly its puzzle, with no medal, and is added just once" {
  maker = open_tab("/")
  make_long_puzzle(maker, odd_title)
  maker.click("Play")
  start = drawn(maker)
  order(maker, 1, "left 2")
  order(maker, 3, "right 7")
  maker.click("Share")
  path = "/#{maker.value("Link").cut('#').1 else panic("it has a fragment")}"

  friend = open_tab(path, browser: "friend")
  expect title_on_show(friend) == odd_title and drawn(friend) == start
  expect par(friend) == "Par 2" and friend.count(css(".award")) == 0
  friend.reload()
  expect title_on_show(friend) == odd_title
  choose_inning(friend, 2)
  expect friend.address() == "/" and medals(friend) == "·".repeat(12)
  friend.visit(path)
  expect title_on_show(friend) == odd_title and listed(friend) == ["{odd_title} Par 2"]
}

test "a link to a layout that's there already keeps its own title, and renames nothing" {
  tab = open_tab("/")
  make_long_puzzle(tab, "Mine")
  tab.click("My puzzles")
  tab.visit(path_for("Theirs"))
  expect title_on_show(tab) == "Theirs" and tab.is_visible("3 commands left")
  tab.click("Edit")
  expect tab.value("Title") == "Mine" and listed(tab) == ["Mine Par 2"]
}

test "of two puzzles with a link's layout, Edit opens the one with its title" {
  tab = open_tab("/")
  make_long_puzzle(tab, "Alley")
  make_long_puzzle(tab, "Bunt")
  (title, edited) = each(("Bunt", "Bunt"), ("Alley", "Alley"), ("Curve", "Alley"))
  tab.visit(path_for(title))
  expect title_on_show(tab) == title
  tab.click("Edit")
  expect tab.value("Title") == edited and listed(tab) == ["Alley Par 2", "Bunt Par 2"]
}

test "a puzzle from a link doesn't come back once it's been changed" {
  tab = open_tab(path_for("Theirs"))
  let_think(tab)
  tab.click("Edit")
  use_tool(tab, "Ring", [(8, 7)])
  tab.reload()
  expect listed(tab) == ["Theirs Par 3"]
}

test "a bad link gets a message and the usual innings, and changes nothing that's saved" {
  set_time_limit(120s)
  chart = long_puzzle().chart()
  packed = pack(Design { title: odd_title, layout: long_puzzle() })
  crowded = Chart { ..chart, squares: chart.squares[..4] + [chart.squares[0]] }
  bad: List<(Text, Text)> = [
    ("puzzle={packed.first_bytes(packed.size / 2)}", "can't be read"),
    ("puzzle={forged(Chart { ..chart, guides: [none, 3, 0, 1, 2] })}", "in a circle"),
    ("puzzle={forged(crowded)}", "share a square"),
    (
      "puzzle={forged(Chart { ..puzzles[10].layout().chart(), mark: at(1, 1) })}",
      "no catch in four",
    ),
    ("puzzle=%E0%A4%A", "can't be read"),
    ("puz", "can't be read"),
  ]

  tab = open_tab("/")
  order(tab, 3, "right 3")
  make_long_puzzle(tab, "Mine")
  saved = all_saved(tab)
  for (fragment, reason) in bad {
    // It may be opened in a new tab, or pasted over the address of one that's in use.
    fresh = open_tab("/#{fragment}")
    tab.click("My puzzles")
    tab.click("Edit Mine")
    tab.visit("/#{fragment}")
    for opened in [tab, fresh] {
      let_think(opened)
      expect opened.has_text(role(:alert), reason) and opened.has_text(css(".eyebrow"), "Inning")
      expect medals(opened) == "★···········" and all_saved(opened) == saved
    }

    fresh.close()
  }

  tab.click("Dismiss")
  expect not tab.is_visible(role(:alert)) and listed(tab) == ["Mine Par 2"]
}

test "the editor's address, in another browser, points to Share and saves nothing" {
  maker = open_tab("/")
  maker.click("Make a puzzle")
  use_tool(maker, "Fence", [(1, 1)])
  friend = open_tab(maker.address(), browser: "friend")
  expect friend.texts(role(:alert)) == [not_kept_words]
  expect friend.is_visible("Inning 1 · Par 1") and listed(friend) == [] and all_saved(friend) == []
  again = open_tab(maker.address())
  expect again.is_visible("The field, to edit") and drawn(again).fences == 1
}

test "the editor's address for a damaged puzzle says so, and the puzzle can only be deleted" {
  tab = open_tab("/")
  make_long_puzzle(tab, "Alley")
  address = tab.address()
  make_from(tab, 1)
  tab.type("Title", "Bunt")
  use_tool(tab, "Ring", [(3, 6)])
  tab.click("Done")
  store_puzzle(tab, address.strip_prefix("/#edit=") else panic("it's the editor's"), "?")
  tab.reload()
  tab.visit(address)
  expect tab.is_visible("Inning 1 · Par 1")
  expect tab.texts(role(:alert))
    == ["That address is for editing a saved puzzle that can't be read."]
  expect listed(tab) == ["A damaged puzzle Delete", "Bunt Par 1"]
  delete_puzzle(tab, "A damaged puzzle")
  tab.reload()
  expect listed(tab) == ["Bunt Par 1"]
}

test "an address with a part missing gets its message and the innings, and saves nothing" {
  unreadable = "That link can't be read. It may have been cut short."
  for (path, words) in [
    ("/#edit=", not_kept_words),
    ("/#puzzle=", unreadable),
    (path_for("Bare").replace("puzzle=", ""), unreadable),
  ] {
    tab = open_tab(path)
    expect tab.texts(role(:alert)) == [words]
    expect tab.is_visible("Inning 1 · Par 1") and listed(tab) == []
  }
}

test "no address that the page gives is called cut short, whatever has become of its puzzle" {
  set_time_limit(120s)
  maker = open_tab("/")
  var addresses: List<Text> = [maker.address()]
  for step in ["Make a puzzle", "Share", "Close", "Play", "Edit", "Done"] {
    let_think(maker)
    maker.click(step)
    if not addresses.has(maker.address()) { addresses.push(maker.address()) }
  }

  expect addresses.size == 3
  fate = each("elsewhere", "deleted", "damaged")
  if fate == "deleted" {
    maker.click("My puzzles")
    maker.click("Delete Untitled")
    maker.click("Delete")
  } else if fate == "damaged" {
    for key in maker.stored_keys(:local) { maker.store(:local, key, "?") }
  }

  for address in addresses {
    tab = open_tab(address, browser: if fate == "elsewhere" { "friend" } else { "tab" })
    let_think(tab)
    expect not tab.screen().contains("cut short")

    // Either it opens what it names, or it says why not.
    has_opened = address == "/" or not tab.has_text(css(".eyebrow"), "Inning")
    expect has_opened != tab.is_visible(role(:alert))
    expect tab.screen().contains("isn't kept") == (not has_opened and fate != "damaged")
  }
}

test "a player who moves on while a link is being checked isn't pulled back" {
  tab = open_tab(path_for("Late"))
  expect tab.is_visible("Thinking about that link's puzzle…")
  press_all(tab, "2 up enter")
  wait(2s)
  expect title_on_show(tab) == "Forward, March" and tab.count(css(".given")) == 1
  expect tab.has_text(role(:alert), "waiting in My puzzles") and listed(tab) == ["Late Par 2"]
}

test "a player who opens the editor while a link is being checked stays in it" {
  tab = open_tab(path_for("Late"))
  inning = drawn(tab)
  expect tab.is_visible("Thinking about that link's puzzle…")
  tab.click("Make a puzzle")
  expect par(tab) == "Par 1" and tab.is_visible("The field, to edit") and drawn(tab) == inning
  expect tab.texts(role(:alert)) == ["That link's puzzle is waiting in My puzzles."]
  expect listed(tab) == ["Late Par 2"]
}
