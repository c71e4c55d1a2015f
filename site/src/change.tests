import ./helpers { at, band_of, guides_of, random_band }
import ./innings { puzzles }

fn inning(number: Int) -> Layout { puzzles[number - 1].layout() }

fn layout_of(band: Band, tuba: Size, mark: Square) -> Layout {
  Layout.of(Chart {
    squares: band.squares,
    guides: band.chain.guides,
    field: band.field,
    tuba,
    mark,
  })
}

test "changes that break a rule are refused, each with its reason" {
  (first, second, third, fourth, tuba) = (at(6, 4), at(4, 3), at(4, 5), at(2, 2), at(2, 6))
  refused: List<(Change, Refusal)> = [
    (:set_guide(second, fourth), :breaks(:circle)),
    (:set_guide(second, second), :breaks(:circle)),
    (:set_guide(first, third), :breaks(:leader_follows)),
    (:set_guide(second, at(1, 1)), :nobody_there),
    (:choose_tuba(first), :breaks(:tuba_leads)),
    (:remove(first), :leader_stays),
    (:remove(tuba), :tuba_stays),
    (:remove(at(5, 6)), :ring_stays),
    (:remove(at(1, 1)), :nothing_there),
    (:move(second, third), :breaks(:shared_square)),
    (:move(tuba, at(5, 6)), :breaks(:ring_under_tuba)),
    (:add_fence(at(5, 6)), :breaks(:ring_on_obstacle)),
    (:add_mascot(third), :breaks(:shared_square)),
    (:move_ring(tuba), :breaks(:ring_under_tuba)),
  ]

  for (change, refusal) in refused {
    expect changed(inning(1), change) fails found and found == refusal
  }
}

test "the ring may lie under anyone else, who then can't become the tuba" {
  layout = changed(inning(1), :move_ring(at(4, 5)))
  expect changed(layout, :choose_tuba(at(4, 5))) fails :breaks(:ring_under_tuba)
  expect changed(layout, :move(at(4, 5), at(1, 1))).mark == at(4, 5)
}

test "a tenth musician is refused, and those above one who is removed move down" {
  expect changed(inning(6), :add_musician(at(9, 1))) fails :breaks(:too_many)
  layout = changed(inning(6), :remove(at(4, 1)))
  expect layout.band.squares[5] == at(5, 2) and layout.band.squares[7] == at(6, 3)
  expect guides_of(layout.band) == "2>1 3>1 4>2 5>3 6>2 7>5 8>6" and layout.tuba == 7
}

test "a guide needn't be near or in sight" {
  layout = changed(inning(4), :add_musician(at(1, 4)))
  expect not layout.band.field.has_clear_view(at(1, 4), at(9, 6))
  expect guides_of(changed(layout, :set_guide(at(1, 4), at(9, 6))).band) == "2>1 3>1 4>2 5>3 6>5"
}

// The guides after Follow nearest, in a band whose tuba is No. 2.
fn after_following(picture: Str, guides: Str = "") -> Text {
  before = layout_of(band_of(picture, guides), 1, at(9, 7))
  guides_of(changed(before, :follow_nearest).band)
}

test "in Follow nearest, two who are nearest each other choose in uniform order" {
  expect after_following("1 . . 2 3") == "2>3 3>1"
  expect after_following("1 . . 3 2") == "2>3 3>1"
}

test "in Follow nearest, one who sees only her own followers keeps her guide" {
  expect after_following("1 4 M 2 3", "2>4 3>2") == "2>4 3>2 4>1"
}

test "a follower who leaves in one Follow nearest can be chosen in the next" {
  expect after_following("2 . 3 4 1", "3>2") == "2>4 3>4 4>1"
  expect after_following("2 . 3 4 1", "2>4 3>4") == "2>3 3>4 4>1"
}

// The field as a grid of tokens. A musician's token never changes, and her number is her place in
// `roll`.
data Model {
  pieces: Map<Square, Int>,
  roll: List<Int>,
  guide_of: Map<Int, Int>,
  tuba: Int,
  ring: Square,
}

const fence_token = -1
const mascot_token = -2

fn model_of(layout: Layout) -> Model {
  var pieces = Map<Square, Int>(), guide_of = Map<Int, Int>()
  for square in layout.band.field.fences { pieces[square] = fence_token }
  for square in layout.band.field.mascots { pieces[square] = mascot_token }
  for musician, square in layout.band.squares {
    pieces[square] = musician
    if layout.band.chain.guides[musician] is some(guide) { guide_of[musician] = guide }
  }

  roll = List.filled_by(layout.band.size(), musician => Int(musician))
  Model { pieces, roll, guide_of, tuba: layout.tuba, ring: layout.mark }
}

fn Model.musician(self, square: Square) -> Int? {
  token = try @pieces.get(square)
  if token >= 0 { token } else { none }
}

fn Model.put(take self, square: Square, token: Int) -> Model? {
  if @pieces.has(square) { return none }
  @pieces[square] = token
  self
}

// Returns none if the change is refused.
fn Model.after(take self, change: Change) -> Model? {
  match change {
    :add_musician(square) => {
      token = (try @roll.max()) + 1
      @roll.push(token)
      @guide_of[token] = 0
      return @put(square, token)
    }
    :add_fence(square) => return @put(square, fence_token)
    :add_mascot(square) => return @put(square, mascot_token)
    :move(from, to) => {
      if @pieces.swap_remove(from) is some(token) { return @put(to, token) }
      if from != @ring { return none }
      @ring = to
    }
    :remove(square) => {
      token = try @pieces.swap_remove(square)
      if token == 0 or token == @tuba { return none }
      if @guide_of.swap_remove(token) is some(heir) {
        @roll.retain(other => other != token)
        for other in copy @roll {
          if @guide_of.get(other) == token { @guide_of[other] = heir }
        }
      }
    }
    :move_ring(square) => @ring = square
    :set_guide(follower, guide) => @guide_of[try @musician(follower)] = try @musician(guide)
    :choose_tuba(square) => @tuba = try @musician(square)
    :clear_obstacles => @pieces.retain((_, token) => token >= 0)
    :follow_nearest => for token in @roll[1..].list() {
      if @nearest_to(token) is some(guide) { @guide_of[token] = guide }
    }
  }

  self
}

// Of those that she can see, and could follow without making a circle.
fn Model.nearest_to(self, token: Int) -> Int? {
  here = try @pieces.keys().first_where(square => @pieces.get(square) == token)
  var choices = List<(Int, Int, Int)>()
  for there, other in @pieces {
    if other < 0 { continue }
    var trial = copy self
    trial.guide_of[token] = other
    is_hidden =
      @pieces.any((square, piece) => piece == mascot_token and square.is_between(here, there))
    if is_hidden or not trial.is_allowed() { continue }
    distance = (here.column - there.column).pow(2) + (here.row - there.row).pow(2)
    choices.push((distance, @number(other), other))
  }

  (try choices.min()).2
}

fn Model.is_allowed(self) -> Bool {
  under_ring = @pieces.get(@ring) else 0
  2 <= @roll.size <= 9
    and @tuba != 0
    and not @guide_of.has(0)
    and under_ring >= 0
    and under_ring != @tuba
    and @roll.all(token => {
      var above = token
      for _ in 0..9 { above = @guide_of.get(above) else above }
      above == 0
    })
}

// The same model, with the uniform numbers as its tokens.
fn Model.numbered(self) -> Model {
  var pieces = Map<Square, Int>(), guide_of = Map<Int, Int>()
  for square, token in @pieces { pieces[square] = @number(token) }
  for token, guide in @guide_of { guide_of[@number(token)] = @number(guide) }
  roll = @roll.map(token => @number(token))
  Model { pieces, roll, guide_of, tuba: @number(@tuba), ring: @ring }
}

fn Model.number(self, token: Int) -> Int {
  if token < 0 { token } else { @roll.find(token) else panic("she has left the band") }
}

test "any changes do just what a plain model of the rules does" (
  changes: List<Change>,
  picks: List<(u8, u8)>,
) {
  for puzzle in puzzles {
    var layout = puzzle.layout(), model = model_of(layout)
    for i, drawn in changes {
      // A square that's drawn at random seldom has a musician on it.
      var change = drawn
      if picks.get(i) is some((a, b)) {
        squares = layout.band.squares
        (one, other) = (squares[Int(a) % squares.size], squares[Int(b) % squares.size])
        change = match drawn {
          :move(_, to) => :move(one, to)
          :remove(_) => :remove(one)
          :set_guide(_, _) => :set_guide(one, other)
          :choose_tuba(_) => :choose_tuba(one)
          else => drawn
        }
      }

      if model.after(change) is some(next) and next.is_allowed() {
        (layout, model) = (changed(layout, change), next)
        expect model_of(layout) == model.numbered()
      } else {
        expect changed(layout, change) fails _
      }
    }
  }
}

test "Follow nearest does what the model does, in any band of two to nine" (seed: u32) {
  for size in 2..=9 {
    band = random_band(seed, size)
    before = layout_of(band, size - 1, band.squares[leader])
    expect model_of(changed(before, :follow_nearest)) == model_of(before).after(:follow_nearest)
  }
}
