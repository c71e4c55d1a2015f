import ./grid { Direction }
import ./march { Steps }

type Member = Size where it < 10
type Move = give(Member, Direction, Steps) | undo

test "after any commands and undos, the game is a replay of the commands that stand" (
  moves: List<Move>,
) {
  for inning, puzzle in puzzles {
    var play = Play(inning), standing = List<Command>()
    for move in moves {
      match move {
        :give(musician, direction, steps) => {
          command = Command { musician, direction, steps }
          if play.give(command) is not none { standing.push(command) }
        }
        :undo => {
          play.undo()
          _ = standing.pop()
        }
      }

      var replay = puzzle.start()
      for command in standing { expect replay.give(command) is not none }
      expect play.game.commands == standing and play.can_undo() == not standing.is_empty()
      expect play.game.band.squares == replay.band.squares
      expect play.game.band.chain.guides == replay.band.chain.guides
    }
  }
}
