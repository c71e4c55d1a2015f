import ./helpers { at, forged }
import ./innings { puzzles }

fn sample() -> Design {
  Design { title: "Tom & Zoë's <b>#1</b> 100%?", layout: puzzles[3].layout() }
}

test "a puzzle unpacks as it was packed, whatever its title" (title: Title) {
  for puzzle in puzzles {
    design = Design { title, layout: puzzle.layout() }
    expect unpack(pack(design)).is_same(design)
    expect pack(design).bytes.all(c => c is 'a'..='z' | 'A'..='Z' | '0'..='9' | '-' | '_')
  }
}

// A link's own text counts squares from 0.
test "links that have been shared go on opening" {
  written = `{"title":"Old","chart":{"squares":[[0,0],[2,1],[4,4]],"guides":[null,2,0],`
    + `"field":{"fences":[[8,6]],"mascots":[[3,0]]},"tuba":1,"mark":[5,1]}}`
  design = unpack(codec.base64_url(written))
  expect design.title == "Old" and design.layout.band.squares == [at(1, 1), at(3, 2), at(5, 5)]
  expect design.layout.band.field.fences == [at(9, 7)] and design.layout.mark == at(6, 2)
  expect pack(design) == codec.base64_url(written)

  for (right, wrong) in [("[8,6]", "[9,6]"), ("[0,0]", "[0,-1]"), ("Old", "x".repeat(41))] {
    expect unpack(codec.base64_url(written.replace(right, wrong))) fails :unreadable
  }
}

test "a puzzle that's cut short anywhere can't be read" {
  packed = pack(sample())
  for size in 0..packed.size { expect unpack(packed.first_bytes(size)) fails :unreadable }
}

test "a puzzle that breaks a rule is refused for that rule" {
  chart = sample().layout.chart()
  expect unpack(forged(Chart { ..chart, guides: [none, 3, 0, 1, 2] })) fails :breaks(:circle)
  expect unpack(forged(Chart { ..chart, tuba: 0 })) fails :breaks(:tuba_leads)
}

test "an altered puzzle is refused, or can be played" (place: u8, byte: u8) {
  var text = json.encode(Parcel { title: "", chart: sample().layout.chart() }).into_bytes()
  text[Int(place) % text.size] = '0' + byte % 10
  design = unpack(codec.base64_url(text)) catch _ { return }
  expect design.layout.start(1).outcome() == :in_play
}
