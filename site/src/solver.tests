import ./grid { Square }
import ./helpers { all_squares, at, band_of, can_catch, random_band, successors }

fn sample(allowance: Size) -> Game { Game(band_of("1 2 3", "3>2"), 2, at(6, 3), allowance) }

test "the search finds a shortest way, and it works" {
  var game = sample(4)
  commands = shortest(game, 4) else panic("two commands will do")
  expect commands.size == 2
  for command in commands { expect game.give(command) is not none }
  expect game.outcome() == :caught
}

test "the search stays within its limit, and within the commands that are left" {
  expect shortest(sample(4), 1) is none
  expect shortest(sample(1), 4) is none
}

// The tests of par rest on this, since a search that missed an answer would pass them.
test "the search's shortcuts lose no catch of one or two commands" (seed: u32, number: u8) {
  set_time_limit(120s)
  band = random_band(seed, 4)
  tuba = Int(number) % band.size()
  once = successors(band, tuba)
  twice = once.flat_map(next => successors(next, tuba))
  for mark in all_squares() {
    if mark == band.squares[tuba] { continue }
    fewest = [once, twice].find_where(bands => bands.any(after => after.squares[tuba] == mark))
    expect shortest(Game(band, tuba, mark, 2), 2).map(way => way.size) == fewest.map(i => i + 1)
  }
}

test "up to four commands, the search finds the fewest, and the page offers each of them" (
  seed: u32,
  mark: Square,
) {
  set_time_limit(120s)
  band = random_band(seed, 3 + Int(seed) % 2)
  var game = Game(band, band.size() - 1, mark, 4)
  if game.outcome() == :caught { return }
  found = shortest(game, 4)
  expect not can_catch(game, found.map(commands => commands.size - 1) else 4)
  way = found else return
  for command in way {
    expect march.options(game.band, command.musician).has(command)
    expect game.give(command) is not none
  }

  expect game.outcome() == :caught
}
