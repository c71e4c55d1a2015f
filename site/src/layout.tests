import ./helpers { at }
import ./innings { puzzles }

// No. 4 follows No. 2, No. 5 is the tuba, and the ring is at (5, 6).
fn sample() -> Chart { puzzles[0].layout().chart() }

fn with_obstacles(fences: List<Square>, mascots: List<Square> = []) -> Chart {
  Chart { ..sample(), field: Field { fences, mascots } }
}

test "every inning keeps the rules of a layout" {
  puzzle = puzzles[each(0..puzzles.size)]
  chart = puzzle.layout().chart()
  expect Layout.of(chart).chart() == chart
}

test "a chart that breaks a rule is refused for that rule" {
  ten = List.filled_by(10, i => at(i % 9 + 1, i / 9 + 1))
  corner = at(1, 1)
  for (chart, fault) in [
    (Chart { ..sample(), squares: [], guides: [] }, Fault.too_few),
    (Chart { ..sample(), squares: [corner], guides: [none] }, Fault.too_few),
    (Chart { ..sample(), squares: ten }, Fault.too_many),
    (Chart { ..sample(), guides: [1, 0, 0, 1, 2] }, Fault.leader_follows),
    (Chart { ..sample(), guides: [none, 0, 0, 1] }, Fault.no_guide),
    (Chart { ..sample(), guides: [none, 0, none, 1, 2] }, Fault.no_guide),
    (Chart { ..sample(), guides: [none, 0, 0, 1, 5] }, Fault.no_guide),
    (Chart { ..sample(), guides: [none, 1, 0, 1, 2] }, Fault.circle),
    (Chart { ..sample(), guides: [none, 3, 0, 1, 2] }, Fault.circle),
    (Chart { ..sample(), guides: [none, 4, 1, 1, 2] }, Fault.circle),
    (Chart { ..sample(), tuba: 5 }, Fault.no_tuba),
    (Chart { ..sample(), tuba: 0 }, Fault.tuba_leads),
    (Chart { ..sample(), squares: ten[..4] + [corner] }, Fault.shared_square),
    (with_obstacles([at(6, 4)]), Fault.shared_square),
    (with_obstacles([corner, at(9, 7), corner]), Fault.shared_square),
    (with_obstacles([], [corner, corner]), Fault.shared_square),
    (with_obstacles([corner], [corner]), Fault.shared_square),
    (with_obstacles([at(5, 6)]), Fault.ring_on_obstacle),
    (with_obstacles([], [at(5, 6)]), Fault.ring_on_obstacle),
    (Chart { ..sample(), mark: at(2, 6) }, Fault.ring_under_tuba),
  ] {
    expect Layout.of(chart) fails found and found == fault
  }
}

test "a guide may have a higher number than her follower" {
  chart = Chart { ..sample(), guides: [none, 2, 3, 4, 0] }
  expect Layout.of(chart).chart() == chart
}

test "the order of the obstacles is no part of a layout" {
  (fences, mascots) = ([at(9, 1), at(1, 2), at(1, 1)], [at(9, 7), at(8, 7)])
  expect Layout.of(with_obstacles(fences, mascots)).chart()
    == Layout.of(with_obstacles(fences.reversed(), mascots.reversed())).chart()
}
