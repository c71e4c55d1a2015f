// The keys that a game and the editor share. Each screen says what they do there.
import widgets/shortcuts { Command }
import ./roster { uniform_number }

pub fn undo_key<T: Copy>(undo: T) -> Command<T> { Command { id: undo, label: "Undo", keys: "u" } }

// The help doesn't list these: the usual key for Undo, and each musician's number.
pub fn unlisted_keys<T: Copy>(undo: T, band_size: Size, pick: fn(Size) -> T) -> List<Command<T>> {
  var commands: List<Command<T>> = [Command { id: undo, label: "Undo", keys: "mod+z" }]
  for musician in 0..band_size {
    commands.push(Command { id: pick(musician), label: "Pick", keys: "{uniform_number(musician)}" })
  }

  commands
}
