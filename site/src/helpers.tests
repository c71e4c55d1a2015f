import ./band { Band }
import ./sketch

pub fn band_of(picture: Str, guides: Str = "") -> Band {
  sketch.read_band(picture, guides) else panic("the sketch breaks a rule")
}

// Where everyone stands, as (column, row), in uniform order.
pub fn places(band: Band) -> List<(Int, Int)> {
  band.squares.map(square => (Int(square.column), Int(square.row)))
}

// The guides, written as in a sketch.
pub fn links(band: Band) -> Text {
  var found = List<Text>()
  for musician, maybe in band.chain.guides {
    if maybe is some(guide) { found.push("{musician + 1}>{guide + 1}") }
  }

  found.join(" ")
}
