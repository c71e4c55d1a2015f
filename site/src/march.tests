import ./helpers { band_of, guides_of, places }

fn after(band: Band, number: Int, direction: Direction, steps: Steps) -> Band {
  beats = march(band, Command { musician: number - 1, direction, steps })
  beats[beats.size - 1].band
}

test "a blocked musician stays with her guide until someone else is nearer" {
  band = band_of("1\n2 #\n.\n3", "2>1 3>1")
  beats = march(band, Command { musician: 0, direction: :right, steps: 3 })
  expect beats.map(beat => guides_of(beat.band)) == ["2>1 3>1", "2>1 3>1", "2>1 3>1"]

  standing = band_of("4\n2 #\n.\n3\n1", "2>4")
  expect guides_of(after(standing, 4, :right, 1)) == "2>4 3>1 4>1"
  expect guides_of(after(standing, 4, :right, 2)) == "2>3 3>1 4>1"
}

test "two who are blocked together can't adopt each other" {
  band = after(band_of("2 3 . 1\n# #"), 1, :down, 1)
  expect guides_of(band) == "2>3 3>1"
}

test "a march ends when the commanded musician is blocked, and she adopts a guide too" {
  beats =
    march(band_of("1 2 . . #\n. . . . 3"), Command { musician: 1, direction: :right, steps: 6 })
  expect beats.size == 3
  expect places(beats[2].band) == [(1, 1), (4, 1), (5, 2)]
  expect guides_of(beats[2].band) == "2>3 3>1"
}

test "running into something is only offered if it changes her guide" {
  band = band_of("1 2 . #\n. # 3")
  expect options(band, 1).map(command => (command.direction, Int(command.steps)))
    == [(Direction.right, 1), (Direction.right, 2)]
}
