import ./helpers { band_of }

// No. 1 steps down. No. 2 is blocked, and adopts No. 3, who is blocked as well.
fn stride(progress: F64) -> Stride {
  before = band_of("1 2 3\n. # #")
  beats = march.march(before, march.Command { musician: 0, direction: :down, steps: 1 })
  Stride { before, beat: beats[0], direction: :down, progress }
}

fn rounded(poses: [Pose]) -> List<Text> {
  poses.map(pose => {
    end = pose.guide_at else pose.at
    [pose.at.x, pose.at.y, end.x, end.y].map(number => number.to_fixed(0)).join(" ")
  })
}

test "a beat starts and ends where the band stands, so nobody jumps" {
  expect rounded(stride(0.0).poses()) == rounded(standing(stride(0.0).before))
  expect rounded(stride(1.0).poses()) == rounded(standing(stride(1.0).beat.band))
}

test "halfway through, a stepper is between squares and the blocked have only leaned" {
  expect rounded(stride(0.5).poses()) == ["50 100 50 100", "150 74 150 87", "250 74 50 100"]
  expect stride(0.5).poses().map(pose => pose.is_blocked) == [false, true, true]
}
