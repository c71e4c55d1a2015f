// The band director's advice.
import ./game { Game }
import ./march { Command }
import ./solver

// A command that leads to a catch. It's none if the commands that are left can't make one.
pub fn next_command(game: Game, solution: [Command]) -> Command? {
  if by_the_book(game, solution) is some(command) { return command }
  (try solver.shortest(game, game.commands_left())).first()
}

// While the player has kept to a known solution, there's no need to search.
pub fn by_the_book(game: Game, solution: [Command]) -> Command? {
  given = game.commands.size
  if given < solution.size and game.commands == solution[..given] { solution[given] } else { none }
}
