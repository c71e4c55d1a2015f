import ./change { changed }
import ./helpers { at }
import ./innings { puzzles }

test "each inning's layout is given that inning's par" {
  puzzle = puzzles[each(0..puzzles.size)]
  expect Verdict(puzzle.layout()).par() == puzzle.par()
}

test "par follows the ring" {
  for (column, row, par) in [(8, 6, 2), (8, 7, 3), (4, 5, 2)] {
    expect Verdict(changed(puzzles[0].layout(), :move_ring(at(column, row)))).par() == par
  }
}

test "a catch that takes five commands has no par" {
  layout = changed(puzzles[10].layout(), :move_ring(at(1, 1)))
  expect Verdict(layout).par() is none
  expect solver.shortest(layout.start(5), 5)?.size == 5
}

test "nine musicians have no par if the ring is fenced off" {
  var layout = puzzles[5].layout()
  layout = changed(changed(layout, :add_fence(at(8, 1))), :add_fence(at(9, 2)))
  expect Verdict(changed(layout, :move_ring(at(9, 1)))).par() is none
  expect Verdict(layout).par() == 2
}
