// The band director's advice.
import ./game { Game }
import ./march { Command }
import ./solver

// While the player has kept to a known solution, there's no need to search.
pub fn by_the_book(game: Game, solution: [Command]) -> Command? {
  given = game.commands.size
  if given < solution.size and game.commands == solution[..given] { solution[given] } else { none }
}

// A command that leads to a catch. It's none if the commands that are left can't make one.
pub fn by_search(game: Game) -> Command? {
  (try solver.shortest(game, game.commands_left())).first()
}
