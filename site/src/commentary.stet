// Puts the game into words.
import ./march { Command }
import ./roster { name_of }

pub fn describe_command(command: Command) -> Text {
  "{name_of(command.musician)}, {command.direction.name} {command.steps}"
}
