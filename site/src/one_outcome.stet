// The rules leave a command just one outcome. So they leave nothing open, and a preview that keeps
// them shows what the command will do.
import ./adoption { is_her_choice }
import ./band { Band, Halt, could_step_together, has_halted, is_step }
import ./chain { Chain, depth_of, leads_to }
import ./march { Beat, Command, band_after, is_beat, is_her_turn, is_march, marches_to }

// All that a player can see of two bands is the same. Their chains' ranks may differ.
pub spec fn are_alike(a: Band, b: Band) -> Bool {
  a.field == b.field and a.squares == b.squares and a.chain.guides == b.chain.guides
}

pub proof fn marches_end_alike(start: Band, command: Command, end_a: Band, end_b: Band) {
  require command.musician < start.size()
  require marches_to(start, command, end_a) and marches_to(start, command, end_b)
  claim are_alike(end_a, end_b)

  prove every a: List<Beat> {
    every b: List<Beat> {
      if is_march(start, command, a) and is_march(start, command, b) {
        are_alike(a[a.size - 1].band, b[b.size - 1].band)
      }
    }
  } by {
    marches_begin_alike(start, command, a, b, min(a.size, b.size))
  }
}

proof fn marches_begin_alike(start: Band, command: Command, a: [Beat], b: [Beat], count: Int) {
  require is_march(start, command, a) and is_march(start, command, b)
  require 0 <= count <= min(a.size, b.size)
  claim count == 0
    or (beats_agree(a[count - 1], b[count - 1]) and a[count - 1].band.size() == start.size())

  if count > 0 {
    spec last = count - 1
    marches_begin_alike(start, command, a, b, last)
    beats_end_alike(
      band_after(start, a, last),
      band_after(start, b, last),
      command,
      a[last],
      b[last],
    )
  }
}

spec fn beats_agree(a: Beat, b: Beat) -> Bool {
  are_alike(a.band, b.band) and every musician in 0..a.band.size() {
    has_halted(a.halts, musician) == has_halted(b.halts, musician)
  }
}

proof fn beats_end_alike(before_a: Band, before_b: Band, command: Command, a: Beat, b: Beat) {
  require are_alike(before_a, before_b)
  require is_beat(before_a, a.band, command.musician, command.direction, a.halts)
  require is_beat(before_b, b.band, command.musician, command.direction, b.halts)
  claim beats_agree(a, b)

  movers_move_in_both(before_a, before_b, command, a, b)
  movers_move_in_both(before_b, before_a, command, b, a)

  // So both steps end on the same squares, and only the guides are left to compare.
  prove a.band.squares == b.band.squares
  choices_agree(before_a, before_b, command, a, b, a.band.size())
}

// Those who move in one step could step together, so the other has to move them too.
proof fn movers_move_in_both(before_a: Band, before_b: Band, command: Command, a: Beat, b: Beat) {
  require are_alike(before_a, before_b)
  require is_step(before_a, a.band, command.musician, command.direction, a.halts)
  require is_step(before_b, b.band, command.musician, command.direction, b.halts)
  claim every musician, square in a.band.squares {
    square == before_a.squares[musician] or square == b.band.squares[musician]
  }

  spec movers = range_list(0, a.band.size())
    .map(musician => a.band.squares[musician] != before_a.squares[musician])
  prove could_step_together(before_b, movers, command.musician, command.direction)
}

// Each chooser sees the same band in both, since those before her chose alike.
proof fn choices_agree(
  before_a: Band,
  before_b: Band,
  command: Command,
  a: Beat,
  b: Beat,
  count: Size,
) {
  require are_alike(before_a, before_b) and a.band.squares == b.band.squares
  require is_beat(before_a, a.band, command.musician, command.direction, a.halts)
  require is_beat(before_b, b.band, command.musician, command.direction, b.halts)
  require count <= a.band.size()
  claim every musician in 0..count {
    a.band.chain.guides[musician] == b.band.chain.guides[musician]
  }

  if count > 0 {
    spec last = count - 1
    choices_agree(before_a, before_b, command, a, b, last)
    spec choice_a = a.band.chain.guides[last]
    spec choice_b = b.band.chain.guides[last]
    prove has_halted(a.halts, last) == has_halted(b.halts, last)
    prove every turn_a: Band {
      every turn_b: Band {
        if is_her_turn(turn_a, before_a, a.band, last)
            and is_her_choice(turn_a, last, choice_a)
            and is_her_turn(turn_b, before_b, b.band, last)
            and is_her_choice(turn_b, last, choice_b) {
          choice_a == choice_b
        }
      }
    } by {
      choice_is_forced(turn_a, turn_b, last, choice_a, choice_b)
    }
  }
}

proof fn choice_is_forced(a: Band, b: Band, musician: Size, choice_a: Size?, choice_b: Size?) {
  require are_alike(a, b) and musician < a.size()
  require is_her_choice(a, musician, choice_a) and is_her_choice(b, musician, choice_b)
  claim choice_a == choice_b
}
