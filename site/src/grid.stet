// The squares that the band marches on, and the geometry between them.

pub const column_count = 9
pub const row_count = 7

pub type Column = Int where 0 <= it < column_count
pub type Row = Int where 0 <= it < row_count

// Columns count from the left, and rows from the top.
pub data Square { column: Column, row: Row }

// It's written as a pair, which keeps a link short.
pub Square is StandIn {
  fn stand_in(self) -> (Column, Row) { (@column, @row) }

  fn from_stand_in(take pair: (Column, Row)) -> Square? { Square { column: pair.0, row: pair.1 } }
}

pub table Direction | across: Int | downward: Int {
  up                | 0           | -1
  down              | 0           | 1
  left              | -1          | 0
  right             | 1           | 0
}

// Returns none for a place that's off the grid.
pub fn square_at(column: Int, row: Int) -> Square? {
  Square { column: try Column.of(column), row: try Row.of(row) }
}

pub fn Square.next(self, direction: Direction) -> Square? {
  // Only the edge of the grid has no square beyond it.
  claim (result is none) == match direction {
    :up => @row == 0
    :down => @row == row_count - 1
    :left => @column == 0
    :right => @column == column_count - 1
  }

  square_at(@column + direction.across, @row + direction.downward)
}

// How many columns to the right, and how many rows down, this square is from `other`.
pub fn Square.offset_from(self, other: Square) -> (Int, Int) {
  (@column - other.column, @row - other.row)
}

// The square of the straight-line distance, which keeps ties exact.
pub fn Square.distance_squared(self, other: Square) -> Int {
  spec wide = @column - other.column
  spec high = @row - other.row
  claim result == wide * wide + high * high

  (across, downward) = @offset_from(other)
  across * across + downward * downward
}

// Whether the line between the middles of `a` and `b` passes through this square. A line that only
// touches a corner doesn't.
pub fn Square.is_between(self, a: Square, b: Square) -> Bool {
  (line_across, line_down) = b.offset_from(a)
  (across, downward) = @offset_from(a)
  sideways = (line_across * downward - line_down * across).abs()

  min(a.column, b.column) <= @column <= max(a.column, b.column)
    and min(a.row, b.row) <= @row <= max(a.row, b.row)
    and 2 * sideways < line_across.abs() + line_down.abs()
}
