import ./march { Steps }

fn command(direction: Direction, steps: Steps) -> Command {
  Command { musician: 0, direction, steps }
}

fn offered() -> List<Command> { [command(:right, 1), command(:right, 2), command(:up, 1)] }

test "a drag rounds to the nearest square along its longer side, and stops at the last" {
  expect pulled(offered(), 0.4, 0.0) is none
  expect pulled(offered(), 1.4, -1.0) == command(:right, 1)
  expect pulled(offered(), 7.0, 0.0) == command(:right, 2)
  expect pulled(offered(), 0.5, -0.9) == command(:up, 1)
  expect pulled(offered(), -3.0, 0.0) is none
}

test "arrow keys lengthen, shorten and turn an aim" {
  expect nudged(offered(), none, :right) == command(:right, 1)
  expect nudged(offered(), command(:right, 1), :right) == command(:right, 2)
  expect nudged(offered(), command(:right, 2), :right) == command(:right, 2)
  expect nudged(offered(), command(:right, 2), :left) == command(:right, 1)
  expect nudged(offered(), command(:right, 1), :left) is none
  expect nudged(offered(), command(:right, 2), :up) == command(:up, 1)
}
