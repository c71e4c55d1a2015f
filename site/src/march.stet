// A command, and how the band carries it out a beat at a time.
import ./adoption { adopt_nearest, is_her_choice }
import ./band { Band, Halt, has_halted, is_step, offset_from_guide }
import ./grid { Direction, column_count }

// No line on the field is longer than a row.
pub type Steps = Int where 1 <= it <= column_count

pub data Command { musician: Size, direction: Direction, steps: Steps }

// The band as it stands after one step, and who was blocked in that step.
pub data Beat { band: Band, halts: List<Halt> }

// The band steps, and then those who were blocked choose their guides. They choose one at a time,
// in uniform order, so that two of them can't choose each other.
pub fn take_beat(edit band: Band, commanded: Size, direction: Direction) -> List<Halt> {
  require commanded < band.size()
  claim band.size() == old band.size()
  claim is_beat(old band, band, commanded, direction, result)

  // Nobody breaks formation without being told to, or being blocked.
  claim every musician in 0..band.size() {
    has_halted(result, musician)
      or (band.chain.guides[musician] == (old band).chain.guides[musician]
        and (musician == commanded
          or offset_from_guide(band, musician) == offset_from_guide(old band, musician)))
  }

  halts = band.step(commanded, direction)
  spec stepped = band
  for done, halt in halts {
    invariant band.squares == stepped.squares and band.field == stepped.field
    invariant every musician in 0..band.size() {
      has_halted(halts[..done], musician)
        or band.chain.guides[musician] == stepped.chain.guides[musician]
    }

    invariant every i in 0..done { chose_in_turn(old band, band, halts[i].musician) }

    spec turn = band
    adopt_nearest(edit band, halt.musician)
    prove is_her_turn(turn, old band, band, halt.musician)
  }

  halts
}

// The rules for one beat: a step, after which the blocked choose guides, and nobody else does.
pub spec fn is_beat(
  before: Band,
  after: Band,
  commanded: Size,
  direction: Direction,
  halts: [Halt],
) -> Bool {
  is_step(before, after, commanded, direction, halts) and every musician in 0..before.size() {
    if has_halted(halts, musician) {
      chose_in_turn(before, after, musician)
    } else {
      after.chain.guides[musician] == before.chain.guides[musician]
    }
  }
}

pub spec fn chose_in_turn(before: Band, after: Band, musician: Size) -> Bool {
  any turn: Band {
    is_her_turn(turn, before, after, musician)
      and is_her_choice(turn, musician, after.chain.guides[musician])
  }
}

// When her turn comes, everyone has stepped, but only those with lower numbers have chosen.
pub spec fn is_her_turn(turn: Band, before: Band, after: Band, musician: Size) -> Bool {
  turn.squares == after.squares
    and turn.field == after.field
    and every other, guide in turn.chain.guides {
      guide == if other < musician { after.chain.guides[other] } else { before.chain.guides[other] }
    }
}

pub fn was_blocked(halts: [Halt], musician: Size) -> Bool {
  halts.any(halt => halt.musician == musician)
}

// The march ends early if the musician who was given the command is blocked.
pub fn march(start: Band, command: Command) -> List<Beat> {
  require command.musician < start.size()
  claim 1 <= result.size <= command.steps
  claim every beat in result { beat.band.size() == start.size() }
  claim is_march(start, command, result)
  claim terminates
  claim never panics except ["deep recursion"]

  var band = start, beats = List<Beat>()
  for done in 0..command.steps {
    invariant beats.size == done and identical(band, band_after(start, beats, done))

    // The loop only goes round again if she wasn't blocked.
    invariant every beat in beats { not has_halted(beat.halts, command.musician) }
    invariant are_beats_of(start, command, beats)

    halts = take_beat(edit band, command.musician, command.direction)
    beats.push(Beat { band, halts })
    if was_blocked(halts, command.musician) { break }
  }

  beats
}

// The rules for a whole command: a beat for each of its steps, up to the first that blocks her.
pub spec fn is_march(start: Band, command: Command, beats: [Beat]) -> Bool {
  1 <= beats.size <= command.steps
    and are_beats_of(start, command, beats)
    and (beats.size == command.steps or has_halted(beats[beats.size - 1].halts, command.musician))
    and every i in 0..beats.size - 1 { not has_halted(beats[i].halts, command.musician) }
}

pub spec fn marches_to(start: Band, command: Command, end: Band) -> Bool {
  any beats: List<Beat> {
    is_march(start, command, beats) and identical(beats[beats.size - 1].band, end)
  }
}

// Each beat is of the command's musician and direction, and begins where the last one ended.
spec fn are_beats_of(start: Band, command: Command, beats: [Beat]) -> Bool {
  every i, beat in beats {
    is_beat(band_after(start, beats, i), beat.band, command.musician, command.direction, beat.halts)
  }
}

pub spec fn band_after(start: Band, beats: [Beat], count: Int) -> Band {
  if count == 0 { start } else { beats[count - 1].band }
}

// The commands that this musician could usefully be given. One that ends by running her into
// something only counts if that gives her a different guide.
pub fn options(start: Band, musician: Size) -> List<Command> {
  require musician < start.size()
  claim every command in result { command.musician == musician }

  var found = List<Command>()
  for direction in Direction.all {
    var band = copy start
    for steps in 1..=column_count {
      is_blocked = was_blocked(take_beat(edit band, musician, direction), musician)
      if not is_blocked or band.chain.guides[musician] != start.chain.guides[musician] {
        found.push(Command { musician, direction, steps })
      }

      if is_blocked { break }
    }
  }

  found
}
