// Searches for the commands that make a catch.
import ./band { Band }
import ./game { Game }
import ./march { Command }

// One of the shortest ways to finish the game, if there's one with at most `limit` commands.
pub fn shortest(game: Game, limit: Size) -> List<Command>? {
  if game.outcome() != :in_play { return none }
  for depth in 1..=min(limit, game.commands_left()) {
    if search(game, game.band, depth) is some(commands) { return commands }
  }

  none
}

fn search(game: Game, band: Band, depth: Size) -> List<Command>? {
  if depth == 0 {
    return if band.squares[game.tuba] == game.mark { [] } else { none }
  }

  for musician in 0..band.size() {
    if musician == game.tuba or (depth == 1 and not could_finish(game, band, musician)) { continue }
    for (command, next) in march.options(band, musician) {
      if search(game, next, depth - 1) is some(rest) { return [command] + rest }
    }
  }

  none
}

// A single command only moves the tuba in a straight line, and only if he's in that branch.
fn could_finish(game: Game, band: Band, musician: Size) -> Bool {
  (across, downward) = game.mark.offset_from(band.squares[game.tuba])
  (across == 0 or downward == 0) and band.chain.is_in_branch(game.tuba, musician)
}
