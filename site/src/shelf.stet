// Keeps the player's own puzzles in the browser, finished or not. Storage has no lock, so each has
// a key to itself, and a tab that saves one can't write over another.
import json { Json }
import storage
import uuid
import ./design { Design }
import ./packing { pack, unpack }

const prefix = "my-puzzles/"

// Earlier versions kept one list, of packed puzzles by id. It's only written to take one out.
data OldList { packed: Map<Text, Text> = Map() }
OldList is Json

// How many times another tab has changed the shelf.
pub var outside_changes = 0

// How many saves in a row the browser has refused. It's 0 whenever everything is saved.
pub var failed_saves = 0

// The packed puzzles that have keys of their own, by id.
var stored = read_stored()

// Those that the browser wouldn't take last until the page is closed, and go with the next save.
var unsaved = Map<Text, Text>()

live old_list = storage.slot("my-puzzles", OldList {}, on.outside_change: @outside_changes += 1)

// Nothing reads this. Declaring it is what keeps `stored` up to date with other tabs.
live listener = storage.watch(prefix, on.outside_change: {
  @stored = read_stored()
  @outside_changes += 1
})

pub live ids: List<Text> =
  Set.of(@old_list.value.packed.keys() + @stored.keys() + @unsaved.keys()).keys()

// Ids sort by age, so puzzles with the same title are listed in the order that they were made.
pub fn new_id() -> Text { "{uuid.v7(Clock.now(), Random.bytes(16))}" }

// Returns none if there's no such puzzle, or it's damaged.
pub fn find(id: Str) -> Design? {
  // The newest copy wins: unsaved work, then the puzzle's own key, and only then the old list.
  packed = @unsaved.get(id) else @stored.get(id) else try @old_list.value.packed.get(id)
  unpack(packed) catch _ { return none }
}

// The id of a puzzle with this layout, and with this title too if there is one. Otherwise it's new.
pub fn id_for(design: Design) -> Text {
  alike = @ids.filter(id => find(id)?.layout.chart() == design.layout.chart())
  namesake = alike.first_where(id => find(id)?.title == design.title)
  namesake else alike.first() else new_id()
}

pub fn add_or_replace(id: Str, design: Design) {
  @unsaved[id] = pack(design)
  write_unsaved()
}

// A puzzle that's damaged counts as missing.
pub fn add_if_missing(id: Str, design: Design) {
  if find(id) is none { add_or_replace(id, design) }
}

pub fn remove(id: Str) {
  if @old_list.value.packed.has(id) {
    @old_list.change(it => it.packed.retain((other, _) => other != id))
  }

  _ = Storage.set(:local, prefix + id, none)
  @unsaved.retain((other, _) => other != id)
  write_unsaved()
}

fn write_unsaved() {
  @unsaved.retain((id, packed) => not Storage.set(:local, prefix + id, packed))
  @stored = read_stored()
  @failed_saves = if @unsaved.is_empty() { 0 } else { @failed_saves + 1 }
}

fn read_stored() -> Map<Text, Text> {
  var found = Map<Text, Text>()
  for key in Storage.keys(:local) {
    id = key.strip_prefix(prefix) else continue
    found[id] = Storage.get(:local, key) else continue
  }

  found
}
