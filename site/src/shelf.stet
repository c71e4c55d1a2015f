// Keeps the player's own puzzles in the browser, finished or not.
import json { Json }
import page
import storage
import ./design { Design }
import ./packing { pack, unpack }

// Each puzzle is packed by itself, under its id, so a damaged one takes no other with it.
data Shelf { packed: Map<Text, Text> = Map() }
Shelf is Json

pub var outside_changes = 0

live saved = storage.slot("my-puzzles", Shelf {}, on.outside_change: @outside_changes += 1)

pub live ids: List<Text> = @saved.value.packed.keys()

// Returns none if there's no such puzzle, or it's damaged.
pub fn find(id: Str) -> Design? { @saved.value.find(id) }

fn Shelf.find(self, id: Str) -> Design? {
  unpack(try @packed.get(id)) catch _ { return none }
}

pub fn keep(id: Str, design: Design) { @saved.change(it => it.packed[id] = pack(design)) }

// Keeps a puzzle, unless there's one under this id already.
pub fn add(id: Str, design: Design) {
  if find(id) is none { keep(id, design) }
}

// The id of a puzzle with this layout, and with this title too if there is one. Otherwise it's new.
pub fn id_for(design: Design) -> Text {
  alike = @ids.filter(id => find(id)?.layout.chart() == design.layout.chart())
  alike.min_by(id => find(id)?.title != design.title) else page.uuid()
}

pub fn remove(id: Str) {
  @saved.change(it => it.packed.retain((other, _) => other != id))
}
