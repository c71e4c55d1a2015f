import random
import ./band { Band }
import ./chain { Chain }
import ./field { Field }
import ./grid { Square, column_count, row_count }
import ./sketch

pub fn band_of(picture: Str, guides: Str = "") -> Band {
  sketch.read_band(picture, guides) else panic("the sketch breaks a rule")
}

// The band and its obstacles start in one patch, which may be anywhere on the field, or all of it.
// In a small patch, collisions and ties are common.
pub fn random_band(seed: u32, size: Size) -> Band {
  var rng = random.new(seed)
  (width, height) = (4 + rng.below(column_count - 3), 4 + rng.below(row_count - 3))
  (left, top) = (rng.below(column_count - width + 1), rng.below(row_count - height + 1))
  var squares =
    List.filled_by(width * height, i => Square { column: left + i % width, row: top + i / width })
  rng.shuffle(edit squares)
  var chain = Chain(size)
  for _ in 0..2 * size {
    (musician, guide) = (rng.below(size), rng.below(size))
    if not chain.is_in_branch(guide, musician) { chain.assign(musician, guide) }
  }

  obstacles = squares[size..][..rng.below((squares.size - size) / 2 + 1)]
  half = obstacles.size / 2
  field = Field { fences: obstacles[..half], mascots: obstacles[half..] }
  Band.of(field, squares[..size], chain) else panic("the squares are all different")
}

// Where everyone stands, as (column, row), in uniform order.
pub fn places(band: Band) -> List<(Int, Int)> {
  band.squares.map(square => (Int(square.column), Int(square.row)))
}

// The guides, written as in a sketch.
pub fn links(band: Band) -> Text {
  var found = List<Text>()
  for musician, maybe in band.chain.guides {
    if maybe is some(guide) { found.push("{musician + 1}>{guide + 1}") }
  }

  found.join(" ")
}
