import ./innings { puzzles }

test "the next inning skips those that are caught, and goes round to any that were missed" {
  var card = InningCard {}
  for inning in [0, 2] { keep_lower(edit card.fewest, puzzles[inning].title, 9) }
  expect card.next_uncaught(puzzles[..4], 2) == 3
  keep_lower(edit card.fewest, puzzles[3].title, 9)
  expect card.next_uncaught(puzzles[..4], 2) == 1
  keep_lower(edit card.fewest, puzzles[1].title, 9)
  expect card.next_uncaught(puzzles[..4], 2) is none
}

test "no two puzzles share a title, since scores are kept by it" {
  expect Set.of(puzzles.map(puzzle => puzzle.title)).size == puzzles.size
}
