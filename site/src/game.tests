import ./grid { Direction }
import ./helpers { at, band_of, places }
import ./march { Steps }

// No. 3 is the tuba, and the ball comes down two squares below him.
fn sample() -> Game { Game(band_of("1 2 3", "3>2"), 2, at(3, 3), 2) }

fn order(edit game: Game, number: Int, direction: Direction, steps: Steps) -> Bool {
  game.give(Command { musician: number - 1, direction, steps }) is not none
}

test "the ball is caught as soon as a command ends with the tuba on the mark" {
  var game = sample()
  expect order(edit game, 2, :down, 2)
  expect game.outcome() == :caught and game.commands_left() == 1
  expect not order(edit game, 2, :down, 1)
}

test "marching through the mark isn't a catch, but the last command can make one" {
  var game = sample()
  expect order(edit game, 2, :down, 3) and game.outcome() == :in_play
  expect order(edit game, 1, :up, 1) and game.outcome() == :dropped

  game = sample()
  expect order(edit game, 2, :down, 3) and order(edit game, 2, :up, 1)
  expect game.outcome() == :caught
}

test "nobody else can make the catch" {
  var game = sample()
  expect order(edit game, 2, :right, 1) and order(edit game, 2, :down, 2)
  expect places(game.band)[1] == (3, 3) and game.outcome() == :dropped
  expect not order(edit game, 2, :left, 1)
}

test "a command to the tuba, or to nobody, is refused and costs nothing" {
  var game = sample()
  expect not order(edit game, each(3, 4), :down, 2)
  expect game.commands_left() == 2
}
