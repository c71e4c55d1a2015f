// Keeps the player's own puzzles in the browser, finished or not. Storage has no lock, so each has
// a key to itself, and a tab that saves one can't write over another.
import json { Json }
import storage
import uuid
import widgets/toasts
import ./design { Design }
import ./packing { pack, unpack }

const prefix = "my-puzzles/"

// Earlier versions kept one list, of packed puzzles by id. It's only written to take one out.
data Shelf { packed: Map<Text, Text> = Map() }
Shelf is Json

pub var outside_changes = 0

live old_list = storage.slot("my-puzzles", Shelf {}, on.outside_change: @outside_changes += 1)

var stored = read_stored()

// Those that the browser wouldn't take last until the page is closed, and go with the next save.
var unsaved = Map<Text, Text>()
pub live is_warning = warn.running

live other_tabs = storage.watch(prefix, on.outside_change: {
  @stored = read_stored()
  @outside_changes += 1
})

live packed: Map<Text, Text> = {
  var all = @old_list.value.packed
  for id, word in @stored { all[id] = word }
  for id, word in @unsaved { all[id] = word }
  all
}

pub live ids: List<Text> = @packed.keys()

// Ids sort by age, so puzzles with the same title are listed in the order that they were made.
pub fn new_id() -> Text { "{uuid.v7(Clock.now(), Random.bytes(16))}" }

// Returns none if there's no such puzzle, or it's damaged.
pub fn find(id: Str) -> Design? {
  unpack(try @packed.get(id)) catch _ { return none }
}

pub fn keep(id: Str, design: Design) {
  @unsaved[id] = pack(design)
  save()
}

// Keeps a puzzle, unless there's one under this id already.
pub fn add(id: Str, design: Design) {
  if find(id) is none { keep(id, design) }
}

// The id of a puzzle with this layout, and with this title too if there is one. Otherwise it's new.
pub fn id_for(design: Design) -> Text {
  alike = @ids.filter(id => find(id)?.layout.chart() == design.layout.chart())
  alike.min_by(id => find(id)?.title != design.title) else new_id()
}

pub fn remove(id: Str) {
  if @old_list.value.packed.has(id) {
    @old_list.change(it => it.packed.retain((other, _) => other != id))
  }

  _ = Storage.set(:local, prefix + id, none)
  @unsaved.retain((other, _) => other != id)
  save()
}

fn save() {
  @unsaved.retain((id, word) => not Storage.set(:local, prefix + id, word))
  @stored = read_stored()
  if @unsaved.is_empty() { warn.stop() } else { warn() }
}

action warn() {
  skip if running

  words = "Your changes couldn't be saved on this device."
  _ = await toasts.show_with_button(words, "OK", kind: :error, duration: 0s)
}

fn read_stored() -> Map<Text, Text> {
  var found = Map<Text, Text>()
  for key in Storage.keys(:local) {
    id = key.strip_prefix(prefix) else continue
    found[id] = Storage.get(:local, key) else continue
  }

  found
}
