// The band director's advice.
import ./game { Game }
import ./march { Command }
import ./solver

// A search any deeper than this would hold up the page.
const search_depth = 3

// A command that leads to a catch. It's none if no way was found, though a longer one may exist.
pub fn next_command(game: Game, solution: [Command]) -> Command? {
  given = game.commands.size
  if given < solution.size and game.commands == solution[..given] { return solution[given] }
  (try solver.shortest(game, search_depth)).first()
}
