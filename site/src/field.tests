import ./grid { Column, Row }

fn at(column: Column, row: Row) -> Square { Square { column, row } }

fn sample() -> Field { Field { fences: [at(1, 0)], mascots: [at(0, 1)] } }

test "fences, mascots and the edge of the field all stop a step" {
  expect sample().obstacle_ahead(at(0, 0), :right) == some(Obstacle.fence)
  expect sample().obstacle_ahead(at(0, 0), :down) == some(Obstacle.mascot)
  expect sample().obstacle_ahead(at(0, 0), :up) == some(Obstacle.wall)
  expect sample().obstacle_ahead(at(1, 1), :right) is none
}

test "a mascot blocks the view, and a fence doesn't" {
  expect sample().has_clear_view(at(0, 0), at(2, 0))
  expect not sample().has_clear_view(at(0, 0), at(0, 2))
}
