// What a player can count on from a whole command, however many beats it takes. Each follows from
// the rules in `is_march`, so these check the rules as well as the code.
import ./band { Band, has_halted, offset_from_guide }
import ./chain { Chain, depth_of, leads_to }
import ./march { Beat, Command, band_after, is_march }

// The commanded musician goes a square her way in each beat, apart from a last one that blocks her.
pub proof fn she_goes_where_she_is_sent(start: Band, command: Command, beats: [Beat]) {
  require command.musician < start.size() and is_march(start, command, beats)

  spec last = beats[beats.size - 1]
  spec steps = if has_halted(last.halts, command.musician) { beats.size - 1 } else { command.steps }
  claim last.band.squares[command.musician].offset_from(start.squares[command.musician])
    == (command.direction.across * steps, command.direction.downward * steps)

  prove every count in 0..=beats.size { band_after(start, beats, count).size() == start.size() }
  prove every count in 0..=steps {
    band_after(start, beats, count).squares[command.musician]
        .offset_from(start.squares[command.musician])
      == (command.direction.across * count, command.direction.downward * count)
  }
}

// Anyone else who is never blocked ends with the guide and the offset that she began with.
pub proof fn formation_holds(start: Band, command: Command, beats: [Beat], musician: Size) {
  require musician < start.size() and musician != command.musician
  require is_march(start, command, beats)
  require every beat in beats { not has_halted(beat.halts, musician) }
  claim every count in 0..=beats.size {
    band = band_after(start, beats, count)
    band.size() == start.size()
      and band.chain.guides[musician] == start.chain.guides[musician]
      and offset_from_guide(band, musician) == offset_from_guide(start, musician)
  }
}

// Nobody who begins outside her branch is moved, or given another guide, whoever adopts whom.
pub proof fn bystanders_are_left_alone(start: Band, command: Command, beats: [Beat], count: Size) {
  require is_march(start, command, beats) and count <= beats.size
  claim leaves_bystanders(start, band_after(start, beats, count), command.musician)

  if count > 0 {
    bystanders_are_left_alone(start, command, beats, count - 1)
    spec before = band_after(start, beats, count - 1)
    prove every musician in 0..start.size() {
      leads_to(start.chain, musician, command.musician)
        or not leads_to(before.chain, musician, command.musician)
    } by {
      stays_outside(start, before, command.musician, musician)
    }
  }
}

spec fn leaves_bystanders(start: Band, later: Band, head: Size) -> Bool {
  later.size() == start.size() and every musician in 0..start.size() {
    leads_to(start.chain, musician, head)
      or (later.squares[musician] == start.squares[musician]
        and later.chain.guides[musician] == start.chain.guides[musician])
  }
}

proof fn stays_outside(start: Band, later: Band, head: Size, musician: Size) {
  require musician < start.size() and leaves_bystanders(start, later, head)
  claim leads_to(start.chain, musician, head) or not leads_to(later.chain, musician, head)
  decreases depth_of(start.chain, musician)

  if start.chain.guides[musician] is some(guide) { stays_outside(start, later, head, guide) }
}
