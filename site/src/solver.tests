import ./grid { Square }
import ./helpers { band_of }

fn sample(allowance: Size) -> Game {
  Game(band_of("1 2 3", "3>2"), 2, Square { column: 5, row: 2 }, allowance)
}

test "the search finds a shortest way, and it works" {
  var game = sample(4)
  commands = shortest(game, 4) else panic("two commands will do")
  expect commands.size == 2
  for command in commands { expect game.give(command) is not none }
  expect game.outcome() == :caught
}

test "the search stays within its limit, and within the commands that are left" {
  expect shortest(sample(4), 1) is none
  expect shortest(sample(1), 4) is none
}
