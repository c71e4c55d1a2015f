// Reads a band from a sketch of its field, which is how the puzzles and the tests are written.
import ./band { Band }
import ./chain { Chain }
import ./field { Field }
import ./grid { Square, square_at }

// The picture has a word for each square: a uniform number, `#` for a fence or `M` for a mascot.
// Any other word is grass. In `guides`, "3>2" means that No. 3 follows No. 2, and anyone who isn't
// listed follows No. 1, the leader. Returns none if the sketch breaks a rule of the game.
pub fn read_band(picture: Str, guides: Str = "") -> Band? {
  var squares = List<Square>()
  for number in 1..=9 {
    found = find_all(picture, "{number}")
    if found.is_empty() { break }
    [square] = found else return none
    squares.push(square)
  }

  if squares.is_empty() { return none }
  chain = try read_chain(guides, squares.size)
  field = Field { fences: find_all(picture, "#"), mascots: find_all(picture, "M") }
  Band.of(field, squares, chain)
}

pub fn find_all(picture: Str, wanted: Str) -> List<Square> {
  var found = List<Square>()
  for row, line in picture.lines() {
    for column, word in line.words().list() {
      if word == wanted and square_at(column, row) is some(square) { found.push(square) }
    }
  }

  found
}

fn read_chain(guides: Str, size: Size) -> Chain? {
  require size > 0

  var chain = Chain(size)
  for link in guides.words() {
    (from, some(to)) = link.cut('>') else return none
    (musician, guide) = (try read_musician(from, size), try read_musician(to, size))
    if chain.is_in_branch(guide, musician) { return none }
    chain.assign(musician, guide)
  }

  chain
}

fn read_musician(uniform: Str, size: Size) -> Size? {
  number = try uniform.to_int()
  if 1 <= number <= size { number - 1 } else { none }
}
