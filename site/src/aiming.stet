// Turns a drag or an arrow key into one of the commands that are on offer.
import ./grid { Direction }
import ./march { Command }

// The command for a drag of this many squares. It follows the longer side of the drag, and goes as
// far as it can.
pub fn pulled(offered: [Command], across: F64, downward: F64) -> Command? {
  direction: Direction = if across.abs() >= downward.abs() {
    if across < 0.0 { :left } else { :right }
  } else {
    if downward < 0.0 { :up } else { :down }
  }

  farthest(offered, direction, max(across.abs(), downward.abs()).round().to_int_clamped(0, 99))
}

// An arrow key lengthens an aim that goes its way, shortens one that goes the opposite way, and
// otherwise starts a new one.
pub fn nudged(offered: [Command], aim: Command?, key: Direction) -> Command? {
  current = aim else return farthest(offered, key, 1)
  match current.direction.across * key.across + current.direction.downward * key.downward {
    1 => farthest(offered, key, current.steps + 1)
    -1 => farthest(offered, current.direction, current.steps - 1)
    else => farthest(offered, key, 1)
  }
}

fn farthest(offered: [Command], direction: Direction, limit: Int) -> Command? {
  offered
    .filter(command => command.direction == direction and command.steps <= limit)
    .max_by(command => command.steps)
}
