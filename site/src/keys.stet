// The keyboard, during a game.
import widgets/shortcuts { Command }
import ./aiming
import ./common_keys { undo_key, unlisted_keys }
import ./focus
import ./grid { Direction }
import ./session

pub type Shortcut = pick(Size) | aim(Direction) | let_go | undo | restart | hint

var listener = shortcuts.Listener()

// These always apply.
pub const general: List<Command<Shortcut>> = [
  Command { id: :let_go, label: "Let go of a musician", keys: "escape" },
  undo_key(Shortcut.undo),
  Command { id: :restart, label: "Restart", keys: "r" },
  Command { id: :hint, label: "Hint", keys: "h" },
]

fn available() -> List<Command<Shortcut>> {
  var commands = general
    + unlisted_keys(Shortcut.undo, session.game.band.size(), musician => Shortcut.pick(musician))

  // With nobody selected, the arrows are left to scroll the page.
  if session.selected is not none {
    for direction in Direction.all {
      commands.push(Command { id: :aim(direction), label: "Aim", keys: direction.name })
    }
  }

  commands
}

// Enter belongs to whatever has the focus, so a key that aims also moves the focus to the field.
pub fn press(event: KeyEvent) {
  shortcut = @listener.press(event, available()) else return
  match shortcut {
    :pick(musician) => {
      session.select(musician)
      if session.selected is not none { focus.to_field() }
    }
    :aim(direction) => {
      session.aim_at(aiming.nudged(session.offered, session.previewed, direction))
      focus.to_field()
    }
    :let_go => session.deselect()
    :undo => session.undo_command()
    :restart => session.start_over()
    :hint => session.ask_for_hint()
  }
}
