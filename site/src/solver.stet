// Searches for the commands that make a catch.
import ./band { Band }
import ./game { Game }
import ./grid { Direction, Square, column_count }
import ./march { Command }

// Many orders of commands lead to one position, so the search remembers those that have failed: the
// squares, the guides, and how many commands weren't enough.
type DeadEnds = Set<(List<Square>, List<Size?>, Size)>

// One of the shortest ways to finish the game, if there's one with at most `limit` commands.
pub fn shortest(game: Game, limit: Size) -> List<Command>? {
  if game.outcome() != :in_play { return none }
  var dead_ends = DeadEnds()
  for depth in 1..=min(limit, game.commands_left()) {
    if search(game, game.band, depth, edit dead_ends) is some(commands) { return commands }
  }

  none
}

fn search(game: Game, band: Band, depth: Size, edit dead_ends: DeadEnds) -> List<Command>? {
  needed = lines_between(band.squares[game.tuba], game.mark)
  if needed == 0 { return [] }
  if needed > depth { return none }
  position = (copy band.squares, copy band.chain.guides, depth)
  if dead_ends.has(position) { return none }

  for musician in 0..band.size() {
    if musician == game.tuba { continue }
    for direction in Direction.all {
      // With no command to spare, each one has to bring the tuba nearer.
      if needed == depth and not could_help(game, band, musician, direction) { continue }
      for done, beat in march.march(band, Command { musician, direction, steps: column_count }) {
        if search(game, beat.band, depth - 1, edit dead_ends) is some(rest) {
          return [Command { musician, direction, steps: done + 1 }] + rest
        }
      }
    }
  }

  dead_ends.add(position)
  none
}

// A command only moves the tuba in a straight line, so he needs at least this many.
fn lines_between(from: Square, to: Square) -> Size {
  Int(from.column != to.column) + Int(from.row != to.row)
}

fn could_help(game: Game, band: Band, musician: Size, direction: Direction) -> Bool {
  (across, downward) = game.mark.offset_from(band.squares[game.tuba])
  across * direction.across + downward * direction.downward > 0
    and band.chain.is_in_branch(game.tuba, musician)
}
