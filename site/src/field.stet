// What stands in the band's way.
import json { Json }
import ./grid { Direction, Square }

pub type Obstacle = wall | fence | mascot

pub data Field { fences: List<Square> = [], mascots: List<Square> = [] }
Field is Json

pub fn Field.is_open(self, square: Square) -> Bool {
  not @fences.has(square) and not @mascots.has(square)
}

// What would stop a step from this square. A wall runs all the way round the field.
pub fn Field.obstacle_ahead(self, square: Square, direction: Direction) -> Obstacle? {
  claim (result is none) == (square.next(direction) is some(open) and @is_open(open))
  claim (result == some(Obstacle.wall)) == (square.next(direction) is none)
  claim (result == some(Obstacle.mascot))
    == (square.next(direction) is some(taken) and @mascots.has(taken) and not @fences.has(taken))

  ahead = square.next(direction) else return :wall
  if @fences.has(ahead) { return :fence }
  if @mascots.has(ahead) { return :mascot }
  none
}

// People can see over fences and past each other, but not through a mascot.
pub fn Field.has_clear_view(self, from: Square, to: Square) -> Bool {
  not @mascots.any(mascot => mascot.is_between(from, to))
}
