// What par means, and the facts that let a search skip most commands and still find it.
import ./band { Band }
import ./chain { leads_to }
import ./grid { Square }
import ./march { Beat, Command, band_after, is_beat, is_march, marches_to }
import ./one_outcome { are_alike, marches_end_alike }
import ./promises { bystanders_are_left_alone }

// Whether these commands, none of them to the tuba, leave him on the mark.
pub spec fn catches(band: Band, tuba: Size, mark: Square, commands: [Command]) -> Bool {
  any route: Route { is_catch(band, tuba, mark, commands, route.bands) }
}

// The band at the start, and after each command.
spec data Route { bands: List<Band> }

spec fn is_catch(band: Band, tuba: Size, mark: Square, commands: [Command], bands: [Band]) -> Bool {
  bands.size == commands.size + 1
    and identical(bands[0], band)
    and bands[commands.size].squares.get(tuba) == mark
    and every i, command in commands {
      command.musician < bands[i].size()
        and command.musician != tuba
        and marches_to(bands[i], command, bands[i + 1])
    }
}

proof fn follows_route(band: Band, tuba: Size, mark: Square, commands: [Command], route: Route) {
  require is_catch(band, tuba, mark, commands, route.bands)
  claim catches(band, tuba, mark, commands)
}

pub proof fn is_caught_already(band: Band, tuba: Size, mark: Square) {
  require band.squares.get(tuba) == mark
  claim catches(band, tuba, mark, [])

  follows_route(band, tuba, mark, [], Route { bands: [band] })
}

pub proof fn catches_after(
  band: Band,
  first: Command,
  next: Band,
  tuba: Size,
  mark: Square,
  rest: [Command],
) {
  require first.musician < band.size() and first.musician != tuba
  require marches_to(band, first, next) and catches(next, tuba, mark, rest)
  claim catches(band, tuba, mark, [first] + rest)

  prove every route: Route {
    if is_catch(next, tuba, mark, rest, route.bands) { catches(band, tuba, mark, [first] + rest) }
  } by {
    follows_route(band, tuba, mark, [first] + rest, Route { bands: [band] + route.bands })
  }
}

// No commands at all make the catch, if there are at most `limit` of them.
pub spec fn needs_more(band: Band, tuba: Size, mark: Square, limit: Int) -> Bool {
  every commands: List<Command> {
    commands.size > limit or not catches(band, tuba, mark, commands)
  }
}

// The same, for those that follow this one.
pub spec fn needs_more_after(
  band: Band,
  first: Command,
  tuba: Size,
  mark: Square,
  limit: Int,
) -> Bool {
  every next: Band {
    if marches_to(band, first, next) { needs_more(next, tuba, mark, limit) }
  }
}

pub proof fn no_first_command_will_do(band: Band, tuba: Size, mark: Square, limit: Int) {
  require tuba < band.size() and band.squares[tuba] != mark
  require every first: Command {
    if first.musician < band.size() and first.musician != tuba {
      needs_more_after(band, first, tuba, mark, limit - 1)
    }
  }

  claim needs_more(band, tuba, mark, limit)

  prove every commands: List<Command> {
    every route: Route {
      if is_catch(band, tuba, mark, commands, route.bands) { commands.size > limit }
    }
  } by {
    follows_route(route.bands[1], tuba, mark, commands[1..], Route { bands: route.bands[1..] })
  }
}

// A command moves anyone only its own way, and only if she's in that branch.
pub proof fn moves_in_line(start: Band, command: Command, end: Band, musician: Size) {
  require musician < start.size() and marches_to(start, command, end)
  claim end.size() == start.size() and end.field == start.field
  claim is_along(start.squares[musician], command, end.squares[musician])
  claim leads_to(start.chain, musician, command.musician)
    or end.squares[musician] == start.squares[musician]

  prove every beats: List<Beat> {
    if is_march(start, command, beats) {
      last = beats[beats.size - 1].band
      last.size() == start.size()
        and last.field == start.field
        and is_along(start.squares[musician], command, last.squares[musician])
        and (leads_to(start.chain, musician, command.musician)
          or last.squares[musician] == start.squares[musician])
    }
  } by {
    beats_keep_in_line(start, command, beats, musician, beats.size)
    bystanders_are_left_alone(start, command, beats, beats.size)
  }
}

proof fn beats_keep_in_line(
  start: Band,
  command: Command,
  beats: [Beat],
  musician: Size,
  count: Size,
) {
  require musician < start.size() and is_march(start, command, beats) and count <= beats.size

  spec band = band_after(start, beats, count)
  claim band.size() == start.size() and band.field == start.field
  claim is_along(start.squares[musician], command, band.squares[musician])

  if count > 0 {
    beats_keep_in_line(start, command, beats, musician, count - 1)
  }
}

pub spec fn is_along(from: Square, command: Command, to: Square) -> Bool {
  match command.direction {
    :up => to.column == from.column and to.row <= from.row
    :down => to.column == from.column and to.row >= from.row
    :left => to.row == from.row and to.column <= from.column
    :right => to.row == from.row and to.column >= from.column
  }
}

// So the tuba needs a command to reach the mark's column, and another to reach its row.
pub fn lines_between(from: Square, to: Square) -> Size {
  Int(from.column != to.column) + Int(from.row != to.row)
}

pub proof fn needs_its_lines(band: Band, tuba: Size, mark: Square) {
  require tuba < band.size()
  claim needs_more(band, tuba, mark, lines_between(band.squares[tuba], mark) - 1)

  prove every first: Command {
    every next: Band {
      if marches_to(band, first, next) {
        next.size() == band.size() and is_along(band.squares[tuba], first, next.squares[tuba])
      }
    }
  } by {
    moves_in_line(band, first, next, tuba)
  }
}

// A shorter march is the beginning of a longer one.
pub proof fn shorter_march(start: Band, long: Command, beats: [Beat], short: Command) {
  require is_march(start, long, beats)
  require short.musician == long.musician
    and short.direction == long.direction
    and short.steps <= long.steps

  spec count = min(short.steps, beats.size)
  claim marches_to(start, short, beats[count - 1].band)

  prove is_march(start, short, beats[..count])
}

// Bands that look alike need as many commands.
pub proof fn alike_bands_need_as_many(a: Band, b: Band, tuba: Size, mark: Square, limit: Int) {
  require are_alike(a, b) and needs_more(a, tuba, mark, limit)
  claim needs_more(b, tuba, mark, limit)

  prove every command: Command {
    every beats: List<Beat> {
      if is_march(b, command, beats) { is_march(a, command, beats) }
    }
  } by {
    alike_bands_beat_alike(a, b, command, beats[0])
  }

  prove every commands: List<Command> {
    every route: Route {
      if is_catch(b, tuba, mark, commands, route.bands) { catches(a, tuba, mark, commands) }
    }
  } by {
    follows_route(a, tuba, mark, commands, Route { bands: route.bands.with_item_at(0, a) })
  }
}

proof fn alike_bands_beat_alike(a: Band, b: Band, command: Command, beat: Beat) {
  require are_alike(a, b) and is_beat(b, beat.band, command.musician, command.direction, beat.halts)
  claim is_beat(a, beat.band, command.musician, command.direction, beat.halts)
}

// The longest march passes through every position that a shorter one can end in.
pub proof fn one_march_covers_the_rest(
  start: Band,
  long: Command,
  beats: [Beat],
  short: Command,
  tuba: Size,
  mark: Square,
  limit: Int,
) {
  require long.musician < start.size() and is_march(start, long, beats)
  require short.musician == long.musician
    and short.direction == long.direction
    and short.steps <= long.steps
  require every beat in beats { needs_more(beat.band, tuba, mark, limit) }
  claim needs_more_after(start, short, tuba, mark, limit)

  shorter_march(start, long, beats, short)
  spec end = beats[min(short.steps, beats.size) - 1].band
  prove every next: Band {
    if marches_to(start, short, next) { needs_more(next, tuba, mark, limit) }
  } by {
    marches_end_alike(start, short, end, next)
    alike_bands_need_as_many(end, next, tuba, mark, limit)
  }
}
