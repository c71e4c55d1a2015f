// Compares the band with a slow, plain reading of the rules.
import ./band { Band }
import ./field { Field }
import ./grid { Direction, Square, column_count }
import ./helpers { random_band }
import ./innings { puzzles }
import ./march { Command, Steps }

// The number picks a musician, going round the band.
type Order = (u8, Direction, Steps)

data Model { field: Field, squares: List<Square>, guides: List<Size?> }

fn model_of(band: Band) -> Model {
  Model { field: band.field, squares: band.squares, guides: band.chain.guides }
}

fn Model.follows(self, musician: Size, head: Size) -> Bool {
  musician == head or (@guides[musician] is some(guide) and @follows(guide, head))
}

fn is_in(group: Int, musician: Size) -> Bool { (group >> musician) % 2 == 1 }

// Where everyone would stand if just this group stepped, or none if the rules forbid that.
fn Model.moved(self, group: Int, commanded: Size, direction: Direction) -> List<Square>? {
  var squares = copy @squares
  for musician in 0..@squares.size {
    if not is_in(group, musician) { continue }
    if musician != commanded and not is_in(group, try @guides[musician]) { return none }
    squares[musician] = try squares[musician].next(direction)
  }

  taken = squares + @field.fences + @field.mascots
  if Set.of(taken).size == taken.size { squares } else { none }
}

// Tries every group of musicians, and moves the largest that can go. Returns the blocked.
fn Model.beat(edit self, commanded: Size, direction: Direction) -> List<Size> {
  groups = List
    .filled_by(1 << @squares.size, group => group)
    .filter(group => @moved(group, commanded, direction) is not none)
  largest = groups.max() else panic("standing still is always allowed")
  @squares = @moved(largest, commanded, direction) else panic("it was allowed")

  var blocked = List<Size>()
  for musician in 0..@squares.size {
    tried = musician == commanded or (@guides[musician] is some(guide) and is_in(largest, guide))
    if tried and not is_in(largest, musician) { blocked.push(musician) }
  }

  for musician in blocked { @adopt(musician) }

  blocked
}

fn Model.adopt(edit self, musician: Size) {
  here = @squares[musician]
  var choices = List<(Int, Size)>()
  for other, there in @squares {
    if @follows(other, musician) { continue }
    if @field.mascots.any(mascot => mascot.is_between(here, there)) { continue }
    choices.push(((here.column - there.column).pow(2) + (here.row - there.row).pow(2), other))
  }

  if choices.min() is some((_, guide)) { @guides[musician] = guide }
}

// How things stand after each beat, and who was blocked in it.
fn Model.march(self, command: Command) -> List<(Model, List<Size>)> {
  var model = self, beats = List<(Model, List<Size>)>()
  while beats.size < command.steps
      and not beats.any(((_, blocked)) => blocked.has(command.musician)) {
    blocked = model.beat(command.musician, command.direction)
    beats.push((model, blocked))
  }

  beats
}

fn compare_marches(start: Band, orders: [Order]) {
  var band = copy start
  for (number, direction, steps) in orders {
    command = Command { musician: Int(number) % band.size(), direction, steps }
    beats = march.march(band, command)
    expect beats.map(beat => (model_of(beat.band), beat.halts.map(halt => halt.musician)))
      == model_of(band).march(command)
    band = beats[beats.size - 1].band
  }
}

test "every beat goes by the rulebook, in bands of one to nine" (seed: u32, orders: List<Order>) {
  set_time_limit(120s)
  for size in 1..=9 { compare_marches(random_band(seed, size), orders) }
}

test "every beat goes by the rulebook, in each puzzle" (orders: List<Order>) {
  set_time_limit(120s)
  for puzzle in puzzles { compare_marches(puzzle.start().band, orders) }
}

test "each puzzle's answer goes by the rulebook" {
  puzzle = puzzles[each(0..puzzles.size)]
  orders = puzzle.answer.map(((number, direction, steps)) => (u8(number - 1), direction, steps))
  compare_marches(puzzle.start().band, orders)
}

// Each march that she can finish, and each whose last step blocks her and changes her guide.
fn Model.options(self, musician: Size) -> List<(Command, Model)> {
  var found = List<(Command, Model)>()
  for direction in Direction.all {
    for done, (after, blocked) in @march(Command { musician, direction, steps: column_count }) {
      if blocked.has(musician) and after.guides[musician] == @guides[musician] { continue }
      found.push((Command { musician, direction, steps: done + 1 }, after))
    }
  }

  found
}

test "the options are the rulebook's, and each leads where its command does" (
  seed: u32,
  number: u8,
) {
  for size in 1..=9 {
    (band, musician) = (random_band(seed, size), Int(number) % size)
    options = model_of(band).options(musician)
    expect march.options(band, musician) == options.map(((command, _)) => command)
    for (command, promised) in options {
      beats = march.march(band, command)
      expect beats.size == command.steps and model_of(beats[beats.size - 1].band) == promised
    }
  }
}
