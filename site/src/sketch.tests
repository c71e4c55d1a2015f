import ./helpers { at, read_band }

test "a sketch gives each musician's square and guide" {
  band = read_band("2 . #\nM 1 3", "3>2") else panic("it's a fair sketch")
  expect band.squares == [at(2, 2), at(1, 1), at(3, 2)]
  expect band.chain.guides == [none, some(0), some(1)]
  expect band.field.fences == [at(3, 1)]
  expect band.field.mascots == [at(1, 2)]
}

test "a sketch that breaks the rules is refused" {
  expect read_band(". .") is none
  expect read_band("1 2 2") is none
  expect read_band("1 2 3", each("2>3 3>2", "2>2", "1>2", "2>4", "2")) is none
}
