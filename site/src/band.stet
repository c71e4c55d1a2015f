// A band on its field, and what happens when one of its musicians is told to take a step.
import ./chain { Chain, depth_of, leads_to }
import ./field { Field, Obstacle }
import ./grid { Direction, Square }

pub type Band {
  pub readonly field: Field,
  pub readonly squares: List<Square>,
  pub readonly chain: Chain,
}
  claim @squares.size == @chain.guides.size
  // No two musicians share a square, and nobody stands on a fence or a mascot.
  claim are_distinct(@squares)
  claim every square in @squares {
    not @field.fences.has(square) and not @field.mascots.has(square)
  }

pub type Blocker = obstacle(Obstacle) | bandmate(Size)

// A musician who had to stop, and what was in her way.
pub data Halt { musician: Size, blocker: Blocker }

pub spec fn are_distinct(squares: [Square]) -> Bool {
  every later in 0..squares.size {
    every earlier in 0..later { squares[earlier] != squares[later] }
  }
}

// Returns none unless each musician has an open square to herself.
pub fn Band.of(take field: Field, take squares: List<Square>, take chain: Chain) -> Band? {
  claim (result is not none)
    == (squares.size == chain.guides.size
      and are_distinct(squares)
      and every square in squares { field.is_open(square) })
  claim if result is some(band) {
    band.field == field and band.squares == squares and identical(band.chain, chain)
  }

  if squares.size != chain.guides.size { return none }
  for musician, square in squares {
    if not field.is_open(square) or squares[..musician].has(square) { return none }
  }

  Band { field, squares, chain }
}

pub fn Band.size(self) -> Size { @squares.size }

pub fn Band.assign_guide(edit self, musician: Size, guide: Size) {
  require musician < @chain.guides.size and guide < @chain.guides.size
  proved require not leads_to(@chain, guide, musician)
  claim @squares == old @squares and @field == old @field
  claim @chain.guides[musician] == some(guide)
  claim every other, before in old @chain.guides {
    other == musician or @chain.guides[other] == before
  }

  @chain.assign(musician, guide)
}

// Tells `commanded` to take one step, and returns those who were blocked, in uniform order.
pub fn Band.step(edit self, commanded: Size, direction: Direction) -> List<Halt> {
  require commanded < @size()
  claim is_step(old self, self, commanded, direction, result)
  claim identical(@chain, old @chain)
  claim terminates
  claim never panics except ["deep recursion"]

  is_stepping = @find_steppers(commanded, direction)
  halts = @find_halts(commanded, direction, is_stepping)
  @squares = List.filled_by(@size(), musician => {
    square = @squares[musician]
    if is_stepping[musician] {
      square.next(direction) else panic("a stepper has room")
    } else {
      square
    }
  })

  halts
}

// The rules for who moves in one step, and who is blocked. They don't read the guides of `after`,
// so they still hold once the blocked have chosen new ones.
pub spec fn is_step(
  before: Band,
  after: Band,
  commanded: Size,
  direction: Direction,
  halts: [Halt],
) -> Bool {
  after.size() == before.size()
    and after.field == before.field
    and only_her_branch_moves(before, after, commanded, direction)
    and offsets_are_kept(before, after, commanded, halts)
    and as_many_step_as_can(before, after, commanded, direction)
    and blocked_tried_in_vain(before, after, commanded, halts)
    and blocked_face_something(before, after, direction, halts)
    and are_in_uniform_order(halts)
}

// Only the commanded musician's branch moves, and by one square.
spec fn only_her_branch_moves(
  before: Band,
  after: Band,
  commanded: Size,
  direction: Direction,
) -> Bool {
  every musician, square in before.squares {
    after.squares[musician] == square
      or (square.next(direction) == after.squares[musician]
        and leads_to(before.chain, musician, commanded))
  }
}

// Unless they're blocked, she moves, and the others keep their offsets.
spec fn offsets_are_kept(before: Band, after: Band, commanded: Size, halts: [Halt]) -> Bool {
  every musician, square in before.squares {
    has_halted(halts, musician)
      or if musician == commanded {
        has_moved(before, after, musician)
      } else if before.chain.guides[musician] is some(guide) {
        after.squares[musician].offset_from(after.squares[guide])
          == square.offset_from(before.squares[guide])
      }
  }
}

// This is why a file that has room can't all stand still and block one another.
spec fn as_many_step_as_can(
  before: Band,
  after: Band,
  commanded: Size,
  direction: Direction,
) -> Bool {
  every group: List<Bool> {
    if could_step_together(before, group, commanded, direction) {
      every musician in 0..before.size() {
        if group[musician] { has_moved(before, after, musician) }
      }
    }
  }
}

// The blocked are just those who tried to step and didn't.
spec fn blocked_tried_in_vain(before: Band, after: Band, commanded: Size, halts: [Halt]) -> Bool {
  every musician in 0..before.size() {
    has_halted(halts, musician)
      == (has_tried(before, after, musician, commanded) and not has_moved(before, after, musician))
  }
}

// Whoever is blocked stays where she is, and really has that thing in front of her.
spec fn blocked_face_something(
  before: Band,
  after: Band,
  direction: Direction,
  halts: [Halt],
) -> Bool {
  every halt in halts {
    halt.musician < before.size()
      and not has_moved(before, after, halt.musician)
      and faces(after, halt.musician, direction, halt.blocker)
  }
}

pub spec fn has_halted(halts: [Halt], musician: Size) -> Bool {
  any halt in halts { halt.musician == musician }
}

spec fn are_in_uniform_order(halts: [Halt]) -> Bool {
  every later in 0..halts.size {
    every earlier in 0..later { halts[earlier].musician < halts[later].musician }
  }
}

spec fn has_moved(before: Band, after: Band, musician: Size) -> Bool {
  after.squares[musician] != before.squares[musician]
}

spec fn has_tried(before: Band, after: Band, musician: Size, commanded: Size) -> Bool {
  musician == commanded
    or (before.chain.guides[musician] is some(guide) and has_moved(before, after, guide))
}

// Each of the group is commanded or has her guide in it, and faces an open square that's free or
// being left.
pub spec fn could_step_together(
  band: Band,
  group: [Bool],
  commanded: Size,
  direction: Direction,
) -> Bool {
  group.size == band.size() and every musician, square in band.squares {
    if group[musician] {
      (musician == commanded or (band.chain.guides[musician] is some(guide) and group[guide]))
        and square.next(direction) is some(ahead)
        and band.field.is_open(ahead)
        and every other, taken in band.squares { taken != ahead or group[other] }
    }
  }
}

proof fn steppers_are_in_branch(
  band: Band,
  group: [Bool],
  commanded: Size,
  direction: Direction,
  musician: Size,
) {
  require musician < band.size()
  require could_step_together(band, group, commanded, direction) and group[musician]
  claim leads_to(band.chain, musician, commanded)
  decreases depth_of(band.chain, musician)

  if musician != commanded and band.chain.guides[musician] is some(guide) {
    steppers_are_in_branch(band, group, commanded, direction, guide)
  }
}

pub spec fn offset_from_guide(band: Band, musician: Size) -> (Int, Int)? {
  guide = try band.chain.guides[musician]
  band.squares[musician].offset_from(band.squares[guide])
}

spec fn faces(band: Band, musician: Size, direction: Direction, blocker: Blocker) -> Bool {
  square = band.squares[musician]
  match blocker {
    :obstacle(obstacle) => band.field.obstacle_ahead(square, direction) == obstacle
    :bandmate(other) => other < band.size() and square.next(direction) == band.squares[other]
  }
}

// The whole branch steps at once, so a musician may take a square that another is just leaving.
// This starts with all of them, and drops those who can't go until the rest all can.
fn Band.find_steppers(self, commanded: Size, direction: Direction) -> List<Bool> {
  require commanded < @size()
  claim result.size == @size()
  claim every musician in 0..@size() {
    result[musician] == @can_step(musician, commanded, direction, result)
  }

  claim every musician in 0..@size() {
    if result[musician] { leads_to(@chain, musician, commanded) }
  }

  claim holds_all_who_could_step(self, result, commanded, direction)

  var is_stepping = List.filled_by(@size(), musician => @chain.is_in_branch(musician, commanded))
  prove every group: List<Bool> {
    every musician in 0..@size() {
      if could_step_together(self, group, commanded, direction) and group[musician] {
        leads_to(@chain, musician, commanded)
      }
    }
  } by {
    steppers_are_in_branch(self, group, commanded, direction, musician)
  }

  loop {
    decreases is_stepping.count_of(true)
    invariant holds_all_who_could_step(self, is_stepping, commanded, direction)
    invariant every musician in 0..@size() {
      if is_stepping[musician] {
        leads_to(@chain, musician, commanded)
      } else {
        not @can_step(musician, commanded, direction, is_stepping)
      }
    }

    stuck = @first_stuck(commanded, direction, is_stepping) else return is_stepping
    is_stepping[stuck] = false
  }
}

spec fn holds_all_who_could_step(
  band: Band,
  is_stepping: [Bool],
  commanded: Size,
  direction: Direction,
) -> Bool {
  is_stepping.size == band.size() and every group: List<Bool> {
    if could_step_together(band, group, commanded, direction) {
      every musician in 0..band.size() {
        if group[musician] { is_stepping[musician] }
      }
    }
  }
}

fn Band.first_stuck(self, commanded: Size, direction: Direction, is_stepping: [Bool]) -> Size? {
  for musician in 0..@size() {
    if is_stepping[musician] and not @can_step(musician, commanded, direction, is_stepping) {
      return musician
    }
  }

  none
}

fn Band.find_halts(self, commanded: Size, direction: Direction, is_stepping: [Bool]) -> List<Halt> {
  claim every halt in result {
    halt.musician < @size()
      and @is_called(halt.musician, commanded, is_stepping)
      and @blocker(halt.musician, direction, is_stepping) == halt.blocker
  }

  claim every musician in 0..@size() {
    if @is_called(musician, commanded, is_stepping) {
      @blocker(musician, direction, is_stepping) is none or has_halted(result, musician)
    }
  }

  claim are_in_uniform_order(result)

  var halts = List<Halt>()
  for musician in 0..@size() {
    if not @is_called(musician, commanded, is_stepping) { continue }
    if @blocker(musician, direction, is_stepping) is some(blocker) {
      halts.push(Halt { musician, blocker })
    }
  }

  halts
}

fn Band.can_step(
  self,
  musician: Size,
  commanded: Size,
  direction: Direction,
  is_stepping: [Bool],
) -> Bool {
  @is_called(musician, commanded, is_stepping)
    and @blocker(musician, direction, is_stepping) is none
}

// A musician tries to step when she's told to, or when her guide steps.
fn Band.is_called(self, musician: Size, commanded: Size, is_stepping: [Bool]) -> Bool {
  musician == commanded or (@chain.guides[musician] is some(guide) and is_stepping[guide])
}

fn Band.blocker(self, musician: Size, direction: Direction, is_stepping: [Bool]) -> Blocker? {
  square = @squares[musician]
  if @field.obstacle_ahead(square, direction) is some(obstacle) { return :obstacle(obstacle) }
  other = try @squares.find(try square.next(direction))
  if is_stepping[other] { none } else { :bandmate(other) }
}
