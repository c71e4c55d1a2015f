// The editor's state: the puzzle that's being made, and what the maker has in hand.
import ./change { Change }
import ./design { Design, Title }
import ./draft { Draft }
import ./grid { Square }
import ./shelf
import ./tool { Tool }

// The pointer that's down on the field, and the square that it went down on.
pub data Drag { pointer: Int, from: Square }

// Why an edit was refused, or how many guides Follow nearest changed.
pub type Remark = objection(Text) | guides_changed(Size)

// The editor is open while there's a draft.
pub var draft: Draft? = none

// A draft that's closed keeps its Undo, in case the maker comes back to it after a game.
var set_aside: Draft? = none

pub var tool = Tool.move
pub var cursor = Square { column: 0, row: 0 }

// The square that the first of two presses picked.
pub var held: Square? = none
pub var drag: Drag? = none

// What there is to say of the latest edit, until the maker turns to something else.
pub var remark: Remark? = none

pub live is_open = @draft is not none

// Where the move or the guide's arrow that's under way begins.
pub live anchor: Square? = if @drag is some(begun) { begun.from } else { @held }

// If another tab changes this puzzle, the editor takes up that work, so that it isn't saved over.
task follow_other_tabs {
  restart on shelf.outside_changes

  current = @draft else return
  kept = shelf.find(current.id) else return
  if not kept.is_same(current.design) { open(current.id, kept) }
}

pub fn open(id: Str, design: Design) {
  let_go()
  close()
  @draft = if @set_aside.take() is some(last) and last.id == id and last.design.is_same(design) {
    last
  } else {
    Draft(id, design)
  }

  @tool = :move
  @cursor = design.layout.mark
}

pub fn close() {
  if @draft.take() is some(last) { @set_aside = last }
}

pub fn let_go() {
  @held = none
  @drag = none
  @remark = none
}

pub fn choose(next: Tool) {
  let_go()
  @tool = next
}

pub fn point_at(square: Square) { @cursor = square }

pub fn press(square: Square) {
  current = @draft else return
  first = @held
  let_go()
  @cursor = square
  gesture = @tool.press(current.design.layout, first, square) catch refusal {
    @remark = :objection(refusal.words())
    return
  }

  match gesture {
    :hold => @held = square
    :let_go => {}
    :make(change) => apply(change)
  }
}

pub fn begin_drag(pointer: Int, from: Square) {
  @drag = Drag { pointer, from }
  @cursor = from
}

// A pointer that comes up where it went down is a press, and one that's off the field does nothing.
pub fn end_drag(to: Square?) {
  Drag { from, .. } = @drag.take() else return
  square = to else return
  if square == from { press(square) } else { apply(@tool.drag(from, square)) }
}

pub fn apply(change: Change) {
  let_go()
  edit current = @draft else return
  current.apply(change) catch refusal {
    @remark = :objection(refusal.words())
    return
  }

  overwrite_if_edited()
}

pub fn follow_nearest() {
  let_go()
  edit current = @draft else return
  @remark = :guides_changed(current.follow_nearest())
  overwrite_if_edited()
}

pub fn undo_change() {
  let_go()
  if edit @draft is some(current) { current.undo() }
  overwrite_if_edited()
}

pub fn retitle(typed: Str) {
  let_go()
  title = Title.of(typed) else {
    @remark = :objection("A title has 40 characters at most.")
    return
  }

  if edit @draft is some(current) { current.retitle(title) }
  overwrite_if_edited()
}

// A new puzzle that's played or shared joins My puzzles, even if it hasn't been edited.
pub fn shelve_if_missing() {
  if @draft is some(current) { shelf.add_if_missing(current.id, current.design) }
}

// Once a draft has been edited, it replaces whatever My puzzles has under its id.
fn overwrite_if_edited() {
  if @draft is some(current) and current.is_edited {
    shelf.add_or_replace(current.id, current.design)
  }
}
