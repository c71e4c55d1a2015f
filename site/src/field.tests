import ./helpers { at }

fn sample() -> Field { Field { fences: [at(2, 1)], mascots: [at(1, 2)] } }

test "fences, mascots and the edge of the field all stop a step" {
  expect sample().obstacle_ahead(at(1, 1), :right) == some(Obstacle.fence)
  expect sample().obstacle_ahead(at(1, 1), :down) == some(Obstacle.mascot)
  expect sample().obstacle_ahead(at(1, 1), :up) == some(Obstacle.wall)
  expect sample().obstacle_ahead(at(2, 2), :right) is none
}

test "a mascot blocks the view, and a fence doesn't" {
  expect sample().has_clear_view(at(1, 1), at(3, 1))
  expect not sample().has_clear_view(at(1, 1), at(1, 3))
}
