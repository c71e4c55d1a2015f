// The keyboard, while the editor is open.
import widgets/shortcuts { Command }
import ./common_keys { undo_key, unlisted_keys }
import ./focus
import ./grid { Direction }
import ./layout { Layout }
import ./tool { Tool }
import ./workshop

pub type Shortcut =
  | choose(Tool)
  | find(Size)
  | step(Direction)
  | use_tool
  | remove
  | follow_nearest
  | let_go
  | undo

pub const follow_nearest_letter = "a"

var listener = shortcuts.Listener()

pub const general: List<Command<Shortcut>> = Tool.all.map(tool => Command {
  id: Shortcut.choose(tool),
  label: tool.label,
  keys: tool.letter,
})
  + [
    Command { id: Shortcut.follow_nearest, label: "Follow nearest", keys: follow_nearest_letter },
    Command { id: Shortcut.let_go, label: "Let go", keys: "escape" },
    undo_key(Shortcut.undo),
  ]

// These have other jobs when the focus is anywhere else.
const on_field: List<Command<Shortcut>> = Direction.all.map(way => Command {
  id: Shortcut.step(way),
  label: "Step",
  keys: way.name,
})
  + [
    Command { id: Shortcut.use_tool, label: "Use the tool", keys: "enter" },
    Command { id: Shortcut.use_tool, label: "Use the tool", keys: "space" },
    Command { id: Shortcut.remove, label: "Remove", keys: "delete" },
    Command { id: Shortcut.remove, label: "Remove", keys: "backspace" },
  ]

pub fn press(event: KeyEvent, layout: Layout) {
  commands =
    general + unlisted_keys(Shortcut.undo, layout.band.size(), musician => Shortcut.find(musician))
  shortcut = @listener.press(event, commands) else return

  // A key that's held down would replace the caption's count, and could add changes to undo.
  if shortcut != :follow_nearest or not event.repeat { run(shortcut, layout) }
}

pub fn press_on_field(event: KeyEvent, layout: Layout) {
  shortcut = @listener.press(event, on_field) else return
  if shortcut is :step(_) or not event.repeat { run(shortcut, layout) }
}

fn run(shortcut: Shortcut, layout: Layout) {
  match shortcut {
    :choose(tool) => {
      workshop.choose(tool)
      focus.to_field()
    }
    :find(musician) => {
      workshop.point_at(layout.band.squares[musician])
      focus.to_field()
    }
    :step(way) => if workshop.cursor.next(way) is some(square) { workshop.point_at(square) }
    :use_tool => workshop.press(workshop.cursor)
    :remove => workshop.apply(:remove(workshop.cursor))
    :follow_nearest => workshop.follow_nearest()
    :let_go => workshop.let_go()
    :undo => workshop.undo_change()
  }
}
