// Reads a sketch of a field, which is how the innings and the tests are written.
import ./chain { leader }
import ./field { Field }
import ./grid { Square, square_at }

// Like a chart, it may break any rule.
pub data Sketch { squares: List<Square>, guides: List<Size?>, field: Field }

// The picture has a word for each square: a uniform number, `#` for a fence or `M` for a mascot.
// Any other word is grass. In `guides`, "3>2" means that No. 3 follows No. 2, and anyone who isn't
// listed follows No. 1, the leader. Returns none if the sketch can't be read.
pub fn Sketch.of(picture: Str, guides: Str) -> Sketch? {
  var squares = List<Square>()
  for number in 1..=9 {
    found = find_all(picture, "{number}")
    if found.is_empty() { break }
    [square] = found else return none
    squares.push(square)
  }

  field = Field { fences: find_all(picture, "#"), mascots: find_all(picture, "M") }
  Sketch { guides: try read_guides(guides, squares.size), squares, field }
}

pub fn find_all(picture: Str, wanted: Str) -> List<Square> {
  var found = List<Square>()
  for row, line in picture.lines() {
    for column, word in line.words().list() {
      if word == wanted and square_at(column, row) is some(square) { found.push(square) }
    }
  }

  found
}

fn read_guides(written: Str, size: Size) -> List<Size?>? {
  var guides =
    List.filled_by(size, musician => if musician == leader { none } else { some(leader) })
  for pair in written.words() {
    (follower, some(guide)) = pair.cut('>') else return none
    guides[try read_musician(follower, size)] = try read_musician(guide, size)
  }

  guides
}

fn read_musician(uniform: Str, size: Size) -> Size? {
  number = try uniform.to_int()
  if 1 <= number <= size { number - 1 } else { none }
}
