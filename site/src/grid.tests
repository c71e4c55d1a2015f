import ./helpers { all_squares, at }

test "a step goes to the next square, and never off the grid" {
  expect Direction.all.map(direction => at(5, 3).next(direction))
    == [some(at(5, 2)), some(at(5, 4)), some(at(4, 3)), some(at(6, 3))]
  expect at(1, 1).next(:left) is none and at(1, 1).next(:up) is none
  expect at(9, 7).next(:right) is none and at(9, 7).next(:down) is none
}

test "distance is measured in a straight line" {
  expect at(2, 2).distance_squared(at(5, 6)) == 25
  expect at(1, 1).distance_squared(at(3, 3)) < at(1, 1).distance_squared(at(4, 1))
}

test "a line that touches a corner doesn't pass through the square" {
  expect at(2, 2).is_between(at(1, 1), at(3, 3))
  expect not at(2, 1).is_between(at(1, 1), at(3, 3))
  expect not at(4, 4).is_between(at(1, 1), at(3, 3))
}

// Lengths are in thousandths of a square, so the walk is exact.
fn entered_on_walk(a: Square, b: Square) -> Set<Square> {
  var entered = Set<Square>()
  for part in 0..=1000 {
    x = a.column * (1000 - part) + b.column * part + 500
    y = a.row * (1000 - part) + b.row * part + 500
    if x % 1000 != 0 and y % 1000 != 0 { entered.add(Square { column: x / 1000, row: y / 1000 }) }
  }

  entered
}

test "a square is between any two others if a walk along their line enters it" {
  squares = all_squares()
  a = squares[each(0..squares.size)]
  for b in squares {
    if a == b { continue }
    expect Set.of(squares.filter(square => square.is_between(a, b))) == entered_on_walk(a, b)
  }
}
