import ./helpers { at }
import ./innings { puzzles }

fn sample() -> Draft {
  Draft("id", Design { title: "", layout: puzzles[3].layout() })
}

test "Undo takes back each change in turn, and skips those that did nothing" (
  changes: List<Change>,
) {
  var draft = sample(), charts = [draft.design.layout.chart()].list()
  for change in changes {
    draft.apply(change) catch _ { continue }
    if draft.design.layout.chart() != charts.last() { charts.push(draft.design.layout.chart()) }
  }

  expect draft.is_edited == (charts.size > 1)
  draft.retitle("Kept")
  for done, chart in reverse charts {
    expect draft.design.layout.chart() == chart and draft.can_undo() == (done > 0)
    draft.undo()
  }

  expect draft.design.title == "Kept"
}

test "Undo reaches back over thousands of changes" {
  var draft = sample()
  for i in 0..3000 { draft.apply(:move_ring(at(1 + i % 2, 1))) }
  while draft.can_undo() { draft.undo() }
  expect draft.design.layout.chart() == sample().design.layout.chart()
}
