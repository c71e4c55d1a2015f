// Places in the picture of the stadium. The field's top left corner is at (0, 0).
import ./grid { Square, column_count, row_count }

pub const square_size = 100.0
pub const field_width = F64(column_count) * square_size
pub const field_height = F64(row_count) * square_size

// The picture takes in the wall on each side, and the stands and the sky above.
pub const picture_left = -50.0
pub const picture_top = -250.0
pub const picture_width = field_width + 100.0
pub const picture_height = field_height + 300.0

pub data Point { x: F64, y: F64 }

pub fn middle_of(square: Square) -> Point {
  Point { x: (F64(square.column) + 0.5) * square_size, y: (F64(square.row) + 0.5) * square_size }
}

pub fn Point.plus(self, x: F64, y: F64) -> Point { Point { x: @x + x, y: @y + y } }

// The point that's this fraction of the way to `other`.
pub fn Point.toward(self, other: Point, fraction: F64) -> Point {
  @plus((other.x - @x) * fraction, (other.y - @y) * fraction)
}

// A step of length 1 toward `other`, or no step if they're the same point.
pub fn Point.heading(self, other: Point) -> Point {
  (x, y) = (other.x - @x, other.y - @y)
  length = max((x * x + y * y).sqrt(), 0.001)
  Point { x: x / length, y: y / length }
}
