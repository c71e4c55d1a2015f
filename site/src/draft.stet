// The puzzle that's in the editor, and its earlier layouts.
import extra/undo { History }
import ./change { Change, Refusal, changed }
import ./design { Design, Title }
import ./layout { Layout }

pub type Draft {
  pub readonly id: Text,
  pub readonly design: Design,

  // Whether its field or its title has ever been changed, even if that was taken back.
  pub readonly is_edited: Bool = false,
  history: History<Layout>,
}

pub fn Draft.new(take id: Text, take design: Design) -> Draft {
  Draft { id, design, history: History<Layout>.new(max_steps: Size.max_items()) }
}

pub fn Draft.apply(edit self, change: Change) fails Refusal {
  // An edit that's refused changes nothing.
  claim if fails { identical(self, old self) }

  next = changed(@design.layout, change)

  // Undo would seem to do nothing if it had to step over this.
  if next.chart() == @design.layout.chart() { return }
  @history.record(replace(edit @design.layout, next))
  @is_edited = true
}

// Returns how many guides it changed.
pub fn Draft.follow_nearest(edit self) -> Size {
  before = copy @design.layout.band.chain.guides
  @apply(:follow_nearest) catch _ { panic("guides that are chosen as in a game break no rule") }
  var count: Size = 0
  for musician, guide in @design.layout.band.chain.guides {
    if guide != before[musician] { count += 1 }
  }

  count
}

pub fn Draft.can_undo(self) -> Bool { @history.can_undo() }

pub fn Draft.undo(edit self) { @history.undo(edit @design.layout) }

pub fn Draft.retitle(edit self, take title: Title) {
  if title == @design.title { return }
  @design.title = title
  @is_edited = true
}
