import ./helpers { at }
import ./innings { puzzles }

fn pressed(tool: Tool, held: Square?, square: Square) -> Gesture fails Refusal {
  tool.press(puzzles[0].layout(), held, square)
}

test "moving and guiding take two presses, and a second on the same square lets go" {
  (second, third, ring, grass) = (at(4, 3), at(4, 5), at(5, 6), at(1, 1))
  expect pressed(:move, none, ring) == :hold and pressed(:guide, none, second) == :hold
  expect pressed(:move, ring, grass) == :make(:move(ring, grass))
  expect pressed(:guide, second, third) == :make(:set_guide(second, third))
  expect pressed(:move, ring, ring) == :let_go and pressed(:guide, second, second) == :let_go
  expect pressed(:move, none, grass) fails :nothing_there
  expect pressed(:guide, none, ring) fails :nobody_there
}

test "no two tools share a key" {
  expect Set.of(Tool.all.map(tool => tool.letter)).size == Tool.all.size
}
