// Searches for the commands that make a catch.
import ./band { Band }
import ./game { Game }
import ./grid { Direction, Square, column_count }
import ./march { Command, marches_to }
import ./one_outcome
import ./par { catches, lines_between, needs_more, needs_more_after }

// Many orders of commands lead to one position, so the search remembers those that have failed: the
// squares, the guides, and how many commands weren't enough.
type DeadEnds = Set<(List<Square>, List<Size?>, Size)>

spec fn are_dead(game: Game, dead_ends: DeadEnds) -> Bool {
  every position in dead_ends {
    every band: Band {
      if band.field == game.band.field
          and band.squares == position.0
          and band.chain.guides == position.1 {
        needs_more(band, game.tuba, game.mark, position.2)
      }
    }
  }
}

// One of the shortest ways to finish the game, if there's one with at most `limit` commands.
pub fn shortest(game: Game, limit: Size) -> List<Command>? {
  spec most = min(limit, game.commands_left())
  claim match result {
    some(commands) => 1 <= commands.size <= most
      and catches(game.band, game.tuba, game.mark, commands)
      and needs_more(game.band, game.tuba, game.mark, commands.size - 1)
    none => game.outcome() != :in_play or needs_more(game.band, game.tuba, game.mark, most)
  }

  if game.outcome() != :in_play { return none }
  var dead_ends = DeadEnds()
  for too_few in 0..min(limit, game.commands_left()) {
    // No shorter way was found, so the first that is found is one of the shortest.
    invariant needs_more(game.band, game.tuba, game.mark, too_few)

    if search(game, game.band, too_few + 1, edit dead_ends) is some(commands) { return commands }
  }

  none
}

fn search(game: Game, band: Band, depth: Size, edit dead_ends: DeadEnds) -> List<Command>? {
  proved require band.field == game.band.field and game.tuba < band.size()
  proved require are_dead(game, dead_ends)
  claim are_dead(game, dead_ends)
  claim match result {
    some(commands) => commands.size <= depth and catches(band, game.tuba, game.mark, commands)
    none => needs_more(band, game.tuba, game.mark, depth)
  }

  needed = lines_between(band.squares[game.tuba], game.mark)
  if needed == 0 {
    proof par.is_caught_already(band, game.tuba, game.mark)
    return []
  }

  proof par.needs_its_lines(band, game.tuba, game.mark)
  if needed > depth { return none }
  position = (copy band.squares, copy band.chain.guides, depth)
  if dead_ends.has(position) { return none }

  for musician in 0..band.size() {
    invariant every first: Command {
      if first.musician < musician and first.musician != game.tuba {
        needs_more_after(band, first, game.tuba, game.mark, depth - 1)
      }
    }

    if musician == game.tuba { continue }
    for tried, direction in Direction.all {
      invariant every first: Command {
        if first.musician == musician and Int(first.direction) < tried {
          needs_more_after(band, first, game.tuba, game.mark, depth - 1)
        }
      }

      found = search_along(game, band, musician, direction, depth, edit dead_ends)
      if found is not none { return found }
    }
  }

  proof par.no_first_command_will_do(band, game.tuba, game.mark, depth)
  prove every other: Band {
    if one_outcome.are_alike(band, other) { needs_more(other, game.tuba, game.mark, depth) }
  } by {
    par.alike_bands_need_as_many(band, other, game.tuba, game.mark, depth)
  }

  dead_ends.add(position)
  none
}

// Tries the ways that begin by marching this musician any distance in this direction.
fn search_along(
  game: Game,
  band: Band,
  musician: Size,
  direction: Direction,
  depth: Size,
  edit dead_ends: DeadEnds,
) -> List<Command>? {
  proved require band.field == game.band.field and game.tuba < band.size()
  proved require musician < band.size() and musician != game.tuba and depth > 0
  proved require are_dead(game, dead_ends)
  claim are_dead(game, dead_ends)
  claim match result {
    some(commands) => commands.size <= depth and catches(band, game.tuba, game.mark, commands)
    none => every first: Command {
      if first.musician == musician and first.direction == direction {
        needs_more_after(band, first, game.tuba, game.mark, depth - 1)
      }
    }
  }

  if is_wasted(game, band, musician, direction, depth) { return none }
  longest = Command { musician, direction, steps: column_count }
  beats = march.march(band, longest)
  for done, beat in beats {
    first = Command { musician, direction, steps: done + 1 }
    proof par.shorter_march(band, longest, beats, first)
    proof par.moves_in_line(band, first, beat.band, game.tuba)
    if search(game, beat.band, depth - 1, edit dead_ends) is some(rest) {
      proof par.catches_after(band, first, beat.band, game.tuba, game.mark, rest)
      return [first] + rest
    }
  }

  prove every first: Command {
    if first.musician == musician and first.direction == direction {
      needs_more_after(band, first, game.tuba, game.mark, depth - 1)
    }
  } by {
    par.one_march_covers_the_rest(band, longest, beats, first, game.tuba, game.mark, depth - 1)
  }

  none
}

// With no command to spare, each one has to bring the tuba nearer.
fn is_wasted(game: Game, band: Band, musician: Size, direction: Direction, depth: Size) -> Bool {
  proved require game.tuba < band.size()
  claim every first: Command {
    if result and first.musician == musician and first.direction == direction {
      needs_more_after(band, first, game.tuba, game.mark, depth - 1)
    }
  }

  here = band.squares[game.tuba]
  if lines_between(here, game.mark) < depth { return false }
  (across, downward) = game.mark.offset_from(here)
  is_toward = across * direction.across + downward * direction.downward > 0
  if is_toward and band.chain.is_in_branch(game.tuba, musician) { return false }

  prove every first: Command {
    every next: Band {
      if first.musician == musician
          and first.direction == direction
          and marches_to(band, first, next) {
        needs_more(next, game.tuba, game.mark, depth - 1)
      }
    }
  } by {
    par.moves_in_line(band, first, next, game.tuba)
    par.needs_its_lines(next, game.tuba, game.mark)
  }

  true
}
