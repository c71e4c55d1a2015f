// Compares the band with a slow, plain reading of the rules, on crowded fields.
import random
import ./band { Band }
import ./chain { Chain }
import ./field { Field }
import ./grid { Direction, Square }
import ./march

const band_size = 6

type Member = Size where it < band_size

data Model { field: Field, squares: List<Square>, guides: List<Size?> }

// Everything starts in one corner of the field, so that collisions and ties are common.
fn crowded_band(seed: u32) -> Band {
  var rng = random.new(seed)
  var squares = List.filled_by(20, i => Square { column: i % 5, row: i / 5 })
  rng.shuffle(edit squares)
  var chain = Chain(band_size)
  for _ in 0..12 {
    (musician, guide) = (rng.below(band_size), rng.below(band_size))
    if not chain.is_in_branch(guide, musician) { chain.assign(musician, guide) }
  }

  field = Field { fences: squares[6..8], mascots: squares[8..10] }
  Band.of(field, squares[..band_size], chain) else panic("the squares are all different")
}

fn Model.follows(self, musician: Size, head: Size) -> Bool {
  musician == head or (@guides[musician] is some(guide) and @follows(guide, head))
}

fn is_in(group: Int, musician: Size) -> Bool { (group >> musician) % 2 == 1 }

// Where everyone would stand if just this group stepped, or none if the rules forbid that.
fn Model.moved(self, group: Int, commanded: Size, direction: Direction) -> List<Square>? {
  var squares = copy @squares
  for musician in 0..band_size {
    if not is_in(group, musician) { continue }
    if musician != commanded and not is_in(group, try @guides[musician]) { return none }
    squares[musician] = try squares[musician].next(direction)
  }

  if Set.of(squares + @field.fences + @field.mascots).size == band_size + 4 {
    squares
  } else {
    none
  }
}

// Tries every group of musicians, and moves the largest that can go.
fn Model.beat(edit self, commanded: Size, direction: Direction) {
  groups = List
    .filled_by(1 << band_size, group => group)
    .filter(group => @moved(group, commanded, direction) is not none)
  largest = groups.max() else panic("standing still is always allowed")
  @squares = @moved(largest, commanded, direction) else panic("it was allowed")

  for musician in 0..band_size {
    tried = musician == commanded or (@guides[musician] is some(guide) and is_in(largest, guide))
    if tried and not is_in(largest, musician) { @adopt(musician) }
  }
}

fn Model.adopt(edit self, musician: Size) {
  here = @squares[musician]
  var choices = List<(Int, Size)>()
  for other, there in @squares {
    if @follows(other, musician) { continue }
    if @field.mascots.any(mascot => mascot.is_between(here, there)) { continue }
    choices.push(((here.column - there.column).pow(2) + (here.row - there.row).pow(2), other))
  }

  if choices.min() is some((_, guide)) { @guides[musician] = guide }
}

test "every beat goes by the rulebook" (seed: u32, orders: List<(Member, Direction)>) {
  var band = crowded_band(seed)
  var model = Model { field: band.field, squares: band.squares, guides: band.chain.guides }
  for (commanded, direction) in orders {
    _ = march.take_beat(edit band, commanded, direction)
    model.beat(commanded, direction)
    expect band.squares == model.squares
    expect band.chain.guides == model.guides
  }
}

test "an option leads where its command does" (seed: u32, musician: Member) {
  band = crowded_band(seed)
  for (command, promised) in march.options(band, musician) {
    beats = march.march(band, command)
    expect beats.size == command.steps
    expect beats[beats.size - 1].band.squares == promised.squares
    expect beats[beats.size - 1].band.chain.guides == promised.chain.guides
  }
}
