// The puzzle that's in the editor, and its earlier layouts.
import extra/undo { History }
import ./change { Change, Refusal, all_chose_in_turn, changed, differs_only_in_guides }
import ./design { Design, Title }
import ./layout { Layout }

pub type Draft {
  pub readonly id: Text,
  pub readonly design: Design,

  // Whether its field or its title has ever been changed, even if that was taken back.
  pub readonly is_edited: Bool = false,
  history: History<Layout>,
}
  // There's room to remember a change.
  claim @history.max_steps > 0

pub fn Draft.new(take id: Text, take design: Design) -> Draft {
  Draft { id, design, history: History<Layout>.new(max_steps: Size.max_items()) }
}

pub fn Draft.apply(edit self, change: Change) fails Refusal {
  // An edit that's refused changes nothing.
  claim if fails { identical(self, old self) }

  next = changed(@design.layout, change)

  // Undo would seem to do nothing if it had to step over this.
  if next.chart() == @design.layout.chart() { return }
  @history.record(replace(edit @design.layout, next))
  @is_edited = true
}

// Returns how many guides it changed.
pub fn Draft.follow_nearest(edit self) -> Size {
  spec had = old @design.layout.band.chain.guides
  claim differs_only_in_guides(@design.layout, old @design.layout)
  claim all_chose_in_turn(old @design.layout.band, @design.layout.band)
  claim result == range_list(0, had.size)
    .count(musician => @design.layout.band.chain.guides[musician] != had[musician])

  // One Undo gives back every guide. If none changed, there's nothing new to undo.
  claim if result > 0 { identical(after_one_undo(self), old @design) }
  claim if result == 0 { identical(self, old self) }

  // It's never refused.
  claim never panics except ["deep recursion"]

  before = copy @design.layout.band.chain.guides
  @apply(:follow_nearest) catch _ { panic("guides that are chosen as in a game break no rule") }
  var count: Size = 0
  for musician, guide in @design.layout.band.chain.guides {
    if guide != before[musician] { count += 1 }
  }

  count
}

pub fn Draft.can_undo(self) -> Bool { @history.can_undo() }

pub fn Draft.undo(edit self) { @history.undo(edit @design.layout) }

pub fn Draft.retitle(edit self, take title: Title) {
  if title == @design.title { return }
  @design.title = title
  @is_edited = true
}

spec fn after_one_undo(start: Draft) -> Design {
  var draft = start
  draft.undo()
  draft.design
}
