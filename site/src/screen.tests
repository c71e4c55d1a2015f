// Ways for page tests to play the game, and to read back what's drawn. A square is (column, row),
// from 1 at the top left.
import test_tabs { BrowserTab, becomes_true, css, open_blank_tab }
import ./point { Point }

pub fn choose_inning(tab: BrowserTab, inning: Int) {
  tab.click(css("nav [aria-label^='Inning {inning},']"))
}

// Gives a command and watches the march, as in `order(tab, 3, "right 2")`.
pub fn order(tab: BrowserTab, number: Int, march: Str) {
  begin_order(tab, number, march)
  watch(tab)
}

pub fn begin_order(tab: BrowserTab, number: Int, march: Str) {
  select(tab, number)
  tab.click("No. {number}, {march}")
}

// The musicians take no clicks until the march is over.
pub fn watch(tab: BrowserTab) {
  expect becomes_true(10s, () => tab.count(css(".handle")) > 0)
}

// Waits for every search that the page says it's making.
pub fn let_think(tab: BrowserTab) {
  expect becomes_true(10s, () => not tab.screen().lower_ascii().contains("thinking"))
}

pub fn press_all(tab: BrowserTab, keys: Str) {
  for key in keys.words() { tab.press(key) }
}

pub fn select(tab: BrowserTab, number: Int) { tab.click(handle(number)) }

pub fn handle(number: Int) -> Text { css(".handle[aria-label^='No. {number},']") }

// A musician in "Who follows whom".
pub fn outline_row(number: Int) -> Text { css(".lineup .uniform", text: "No. {number}") }

// Whoever is picked, by her uniform number.
pub fn picked(tab: BrowserTab) -> Int? {
  label = css(".handle[aria-pressed=true]")
  if tab.count(label) == 0 { return none }
  (try tab.name_of(label).strip_prefix("No. ")).cut(',').0.to_int()
}

// A finger or a mouse. It goes to points of the window, and doesn't follow a page that moves.
pub data Hand { tab: BrowserTab, is_finger: Bool }

pub fn open_window(width: Int, height: Int, is_finger: Bool = false) -> Hand {
  tab = open_blank_tab()
  if is_finger { tab.add_touch_screen() }
  tab.resize(width, height)
  tab.visit("/")
  Hand { tab, is_finger }
}

pub fn Hand.press(self, at: Point) {
  on_page = @on_page(at)
  if @is_finger { return @tab.finger_down(css("main"), on_page.x, on_page.y) }
  @tab.point_at(css("main"), on_page.x, on_page.y)
  @tab.pointer_down()
}

pub fn Hand.slide(self, to: Point) {
  Point { x, y } = @on_page(to)
  if @is_finger { @tab.finger_move(css("main"), x, y) } else { @tab.point_at(css("main"), x, y) }
}

pub fn Hand.lift(self) {
  if @is_finger { @tab.finger_up() } else { @tab.pointer_up() }
}

pub fn Hand.tap(self, at: Point) {
  @press(at)
  @lift()
}

pub fn Hand.drag(self, from: Point, to: Point) {
  @press(from)
  @slide(to)
  @lift()
}

fn Hand.on_page(self, at: Point) -> Point {
  page = @tab.bounding_box(css("main"))
  at.plus(-page.x, -page.y)
}

// Where the middle of something is in the window.
pub fn middle(tab: BrowserTab, target: Str) -> Point {
  box = tab.bounding_box(target)
  Point { x: box.x + box.width / 2.0, y: box.y + box.height / 2.0 }
}

// How far down the page has been scrolled.
pub fn scrolled(tab: BrowserTab) -> F64 { -tab.bounding_box(css("main")).y }

pub fn medals(tab: BrowserTab) -> Text { tab.texts(css(".medal")).join("") }

pub fn status(tab: BrowserTab) -> Text { tab.texts(css(".caption [role=status]")).join("") }

// The square on which each musician is drawn.
pub fn drawn_places(tab: BrowserTab) -> List<(Int, Int)> {
  List.filled_by(tab.count(css(".figure")), i => place_of(tab, "#figure-{i + 1}"))
}

pub fn place_of(tab: BrowserTab, selector: Str) -> (Int, Int) {
  transform = tab.attribute(css(selector), "transform") else panic("it has no place")
  last_square(transform.replace("translate(", "").replace(")", ""))
}

// Whom each arrow points at, written as in a sketch.
pub fn drawn_guides(tab: BrowserTab) -> Text {
  places = drawn_places(tab)
  var guides = List<Text>()
  for number in 2..=places.size {
    guide = places.find(arrow_end(tab, "#link-{number}")) else panic("her arrow points at nobody")
    guides.push("{number}>{guide + 1}")
  }

  guides.join(" ")
}

pub fn arrow_end(tab: BrowserTab, selector: Str) -> (Int, Int) {
  last_square(tab.attribute(css("{selector} .shaft"), "d") else panic("there's no arrow"))
}

fn last_square(coordinates: Str) -> (Int, Int) {
  numbers = coordinates.words().list().filter_map(word => word.to_int())
  (numbers[numbers.size - 2] / 100 + 1, numbers[numbers.size - 1] / 100 + 1)
}

// A square of the editor's field.
pub fn plot(column: Int, row: Int) -> Text {
  css(".plot[aria-label^='Column {column}, row {row}:']")
}

// Takes up a tool, and clicks on these squares.
pub fn use_tool(tab: BrowserTab, tool: Str, squares: [(Int, Int)]) {
  tab.click(tool)
  for (column, row) in squares { tab.click(plot(column, row)) }
}

pub fn make_from(tab: BrowserTab, inning: Int) {
  choose_inning(tab, inning)
  tab.click("Make a puzzle")
}

// The long puzzle is inning 1 with its ring at (8, 6), where par is 2.
pub fn make_long_puzzle(tab: BrowserTab, title: Str) {
  make_from(tab, 1)
  tab.type("Title", title)
  use_tool(tab, "Ring", [(8, 6)])
  let_think(tab)
}

pub fn par(tab: BrowserTab) -> Text {
  let_think(tab)
  tab.texts(css(".briefing .par")).join("")
}

// Opens My puzzles, and reads each row's title, par and medal.
pub fn listed(tab: BrowserTab) -> List<Text> {
  if not tab.is_visible(css(".library")) { tab.click("My puzzles") }
  let_think(tab)
  tab.texts(css(".library tbody tr")).map(row => row.cut_text(" Play Edit").0)
}

pub fn delete_puzzle(tab: BrowserTab, title: Str) {
  _ = listed(tab)
  tab.click("Delete {title}")
  tab.click("Delete")
}

// Saves a packed puzzle under its own key, as another tab would.
pub fn store_puzzle(tab: BrowserTab, id: Str, packed: Str) {
  tab.store(:local, "my-puzzles/{id}", packed)
}

pub fn all_saved(tab: BrowserTab) -> List<(Text, Text?)> {
  tab.stored_keys(:local).map(key => (key, tab.stored(:local, key)))
}

// All that's drawn of a layout.
pub data Drawn {
  places: List<(Int, Int)>,
  guides: Text,
  tuba: (Int, Int),
  ring: (Int, Int),
  fences: Int,
  mascots: Int,
}

pub fn drawn(tab: BrowserTab) -> Drawn {
  Drawn {
    places: drawn_places(tab),
    guides: drawn_guides(tab),
    tuba: place_of(tab, ".plays-tuba"),
    ring: place_of(tab, "#mark"),
    fences: tab.count(css(".fence")),
    mascots: tab.count(css(".mascot")),
  }
}
