// What tests of the rules share. Every test counts a square as a player does: (column, row), from 1
// at the top left.
import codec
import json
import random
import ./band { Band }
import ./chain { Chain }
import ./field { Field }
import ./game { Game }
import ./grid { Direction, Square, column_count, row_count }
import ./layout { Chart }
import ./march { Command }
import ./sketch { Sketch }

// Returns none if the sketch can't be read, or breaks a rule of the game.
pub fn read_band(picture: Str, guides: Str = "") -> Band? {
  drawn = try Sketch.of(picture, guides)
  Band.of(drawn.field, drawn.squares, try Chain.of(drawn.guides))
}

pub fn band_of(picture: Str, guides: Str = "") -> Band {
  read_band(picture, guides) else panic("the sketch breaks a rule")
}

pub fn at(column: Int, row: Int) -> Square { Square { column: column - 1, row: row - 1 } }

pub fn all_squares() -> List<Square> {
  List.filled_by(column_count * row_count, i => at(i % column_count + 1, i / column_count + 1))
}

// The band and its obstacles start in one patch, which may be anywhere on the field, or all of it.
// In a small patch, collisions and ties are common.
pub fn random_band(seed: u32, size: Size) -> Band {
  var rng = random.new(seed)
  (width, height) = (4 + rng.below(column_count - 3), 4 + rng.below(row_count - 3))
  (left, top) = (rng.below(column_count - width + 1), rng.below(row_count - height + 1))
  var squares =
    List.filled_by(width * height, i => Square { column: left + i % width, row: top + i / width })
  rng.shuffle(edit squares)
  var chain = Chain(size)
  for _ in 0..2 * size {
    (musician, guide) = (rng.below(size), rng.below(size))
    if not chain.is_in_branch(guide, musician) { chain.assign(musician, guide) }
  }

  obstacles = squares[size..][..rng.below((squares.size - size) / 2 + 1)]
  half = obstacles.size / 2
  field = Field { fences: obstacles[..half], mascots: obstacles[half..] }
  Band.of(field, squares[..size], chain) else panic("the squares are all different")
}

// A packed puzzle as someone who alters links might write it.
pub fn forged(chart: Chart) -> Text {
  codec.base64_url("\{\"title\":\"Forged\",\"chart\":{json.encode(chart)}}")
}

// Where everyone stands, as (column, row), in uniform order.
pub fn places(band: Band) -> List<(Int, Int)> {
  band.squares.map(square => (square.column + 1, square.row + 1))
}

// The guides, written as in a sketch.
pub fn guides_of(band: Band) -> Text {
  var found = List<Text>()
  for musician, maybe in band.chain.guides {
    if maybe is some(guide) { found.push("{musician + 1}>{guide + 1}") }
  }

  found.join(" ")
}

// Where every command leads, whether or not the page would offer it.
pub fn successors(band: Band, tuba: Size) -> List<Band> {
  var found = List<Band>()
  for musician in 0..band.size() {
    if musician == tuba { continue }
    for direction in Direction.all {
      beats = march.march(band, Command { musician, direction, steps: column_count })
      found += beats.map(beat => beat.band)
    }
  }

  found
}

// Whether any commands at all make the catch, with at most `limit` of them. Unlike the solver, this
// tries everything.
pub fn can_catch(game: Game, limit: Size) -> Bool {
  var bands: List<Band> = [game.band], seen = Set<(List<Square>, List<Size?>)>()
  for used in 1..=limit {
    var later = List<Band>()
    for band in bands {
      for next in successors(band, game.tuba) {
        if next.squares[game.tuba] == game.mark { return true }
        if used < limit and seen.add((next.squares, next.chain.guides)) { later.push(next) }
      }
    }

    bands = later
  }

  false
}
