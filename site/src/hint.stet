// The band director's advice.
import ./game { Game }
import ./march { Command }
import ./solver

// A command that leads to a catch. It's none if the commands that are left can't make one.
pub fn next_command(game: Game, solution: [Command]) -> Command? {
  given = game.commands.size
  if given < solution.size and game.commands == solution[..given] { return solution[given] }
  (try solver.shortest(game, game.commands_left())).first()
}
