import ./helpers { at, band_of, guides_of, places }

// Steps the musician with this uniform number, and returns the numbers of those who were blocked.
fn step(edit band: Band, number: Int, direction: Direction) -> List<Int> {
  band.step(number - 1, direction).map(halt => halt.musician + 1)
}

test "a musician takes her whole branch with her, and nobody else" {
  var band = band_of("1 2 3 4 5", "3>2 4>3")
  expect step(edit band, 2, :down) == []
  expect places(band) == [(1, 1), (2, 2), (3, 2), (4, 2), (5, 1)]
  expect guides_of(band) == "2>1 3>2 4>3 5>1"
}

test "a file marches into the squares that it's leaving, whichever way it faces" {
  var band = band_of(". 1 2 3", "3>2")
  expect step(edit band, 1, :left) == []
  expect places(band) == [(1, 1), (2, 1), (3, 1)]
  expect step(edit band, 1, :right) == []
  expect places(band) == [(2, 1), (3, 1), (4, 1)]
}

test "a blocked musician stops, and her followers wait with her" {
  var band = band_of("1 2 3 4\n. # . M", "3>2")
  expect band.step(0, :down) == [
    Halt { musician: 1, blocker: :obstacle(:fence) },
    Halt { musician: 3, blocker: :obstacle(:mascot) },
  ]
  expect places(band) == [(1, 2), (2, 1), (3, 1), (4, 1)]
}

test "a musician who stops blocks those behind her" {
  var band = band_of("4 3 2 #\n1")
  expect band.step(0, :right).map(halt => halt.blocker)
    == [Blocker.obstacle(:fence), :bandmate(1), :bandmate(2)]
  expect places(band) == [(2, 2), (3, 1), (2, 1), (1, 1)]
}

test "a follower isn't blocked while her guide stands still, even if she faces a fence" {
  var band = band_of("1 2 3\n. # #", "3>2")
  expect step(edit band, 2, :down) == [2]
}

test "a musician is blocked by her own follower who has no room" {
  var band = band_of("1 2 3 #", "3>2")
  expect band.step(1, :right) == [Halt { musician: 1, blocker: :bandmate(2) }]
  expect places(band) == [(1, 1), (2, 1), (3, 1)]
}

test "a band can't be made with two musicians on a square, or one on a fence" {
  corner = at(1, 1)
  expect Band.of(Field {}, [corner], Chain(1)) is not none
  expect Band.of(Field {}, [corner, corner], Chain(2)) is none
  expect Band.of(Field { fences: [corner] }, [corner], Chain(1)) is none
}
