fn at(column: Column, row: Row) -> Square { Square { column, row } }

test "a step goes to the next square, and never off the grid" {
  expect Direction.all.map(direction => at(4, 2).next(direction))
    == [some(at(4, 1)), some(at(4, 3)), some(at(3, 2)), some(at(5, 2))]
  expect at(0, 0).next(:left) is none and at(0, 0).next(:up) is none
  expect at(8, 6).next(:right) is none and at(8, 6).next(:down) is none
}

test "distance is measured in a straight line" {
  expect at(1, 1).distance_squared(at(4, 5)) == 25
  expect at(0, 0).distance_squared(at(2, 2)) < at(0, 0).distance_squared(at(3, 0))
}

test "a line that touches a corner doesn't pass through the square" {
  expect at(1, 1).is_between(at(0, 0), at(2, 2))
  expect not at(1, 0).is_between(at(0, 0), at(2, 2))
  expect not at(3, 3).is_between(at(0, 0), at(2, 2))
}

// Lengths are in thousandths of a square, so the walk is exact.
fn entered_on_walk(a: Square, b: Square) -> Set<Square> {
  var entered = Set<Square>()
  for part in 0..=1000 {
    x = a.column * (1000 - part) + b.column * part + 500
    y = a.row * (1000 - part) + b.row * part + 500
    if x % 1000 != 0 and y % 1000 != 0 { entered.add(at(x / 1000, y / 1000)) }
  }

  entered
}

test "a square is between any two others if a walk along their line enters it" {
  squares = List.filled_by(column_count * row_count, i => at(i % column_count, i / column_count))
  a = squares[each(0..squares.size)]
  for b in squares {
    if a == b { continue }
    expect Set.of(squares.filter(square => square.is_between(a, b))) == entered_on_walk(a, b)
  }
}
