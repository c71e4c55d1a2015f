// The inning on show. The page keeps one of these in a var, so no handler can break its claims.
import ./game { Game, is_one_command_on }
import ./innings { puzzles }
import ./march { Beat, Command }
import ./puzzle { Puzzle }

pub type Play {
  pub readonly inning: Size,
  pub readonly game: Game,
  // The game as it stood before each command, for Undo.
  earlier: List<Game>,
}
  claim @inning < puzzles.size
  // The game is the one that the inning began with, changed only by the commands that it counts.
  claim every method {
    @inning == old @inning
      and identical(game_at(@earlier, @game, 0), game_at(old @earlier, old @game, 0))
  }
  claim every i, before in @earlier { is_one_command_on(before, game_at(@earlier, @game, i + 1)) }
  claim @game.commands.size == @earlier.size

spec fn game_at(earlier: [Game], latest: Game, commands: Int) -> Game {
  if commands < earlier.size { earlier[commands] } else { latest }
}

pub fn Play.new(inning: Size) -> Play {
  require inning < puzzles.size
  claim result.inning == inning and result.earlier.is_empty()
  claim any Puzzle.start(puzzle) returned first {
    puzzle == puzzles[inning] and identical(result.game, first)
  }

  Play { inning, game: puzzles[inning].start(), earlier: [] }
}

pub fn Play.puzzle(self) -> Puzzle { puzzles[@inning] }

// Carries out a command, and returns its beats. Returns none if it's refused.
pub fn Play.give(edit self, command: Command) -> List<Beat>? {
  claim if result is none {
    identical(self, old self)
  } else {
    identical(@earlier, old @earlier + [old @game])
  }

  before = copy @game
  beats = try @game.give(command)
  @earlier.push(before)
  beats
}

pub fn Play.can_undo(self) -> Bool {
  claim result == (@game.commands.size > 0)

  not @earlier.is_empty()
}

pub fn Play.undo(edit self) {
  // The game is just as it was before the latest command, and the others can still be undone.
  claim if old @can_undo() {
    identical(@earlier + [@game], old @earlier)
  } else {
    identical(@game, old @game)
  }

  if @earlier.pop() is some(before) { @game = before }
}
