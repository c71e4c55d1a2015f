import ./grid { Direction }
import ./innings { puzzles }
import ./march { Steps }

type Member = Size where it < 10
type Move = give(Member, Direction, Steps) | undo

test "after any commands and undos, the game is a replay of the commands that stand" (
  moves: List<Move>,
) {
  for inning, puzzle in puzzles {
    var play = Play(:inning(inning)), standing = List<Command>()
    for move in moves {
      match move {
        :give(musician, direction, steps) => {
          command = Command { musician, direction, steps }
          play.select(musician)
          play.aim_at(command)
          is_offered =
            play.game.can_command(musician) and march.options(play.game.band, musician).has(command)
          expect (play.confirm() is not none) == is_offered
          if is_offered { standing.push(command) }
        }
        :undo => {
          play.undo()
          _ = standing.pop()
        }
      }

      var replay = puzzle.start()
      for command in standing { expect replay.give(command) is not none }
      expect play.game.commands == standing and play.can_undo() == not standing.is_empty()
      expect play.game.band.squares == replay.band.squares
      expect play.game.band.chain.guides == replay.band.chain.guides
    }
  }
}

fn drummer(direction: Direction, steps: Steps) -> Command {
  Command { musician: 2, direction, steps }
}

test "a glance is given in place of the aim, which comes back when the glance ends" {
  var play = Play(:inning(0))
  play.select(2)
  play.aim_at(drummer(:right, 1))
  play.glance_at(drummer(:down, 1))
  has_left = each(false, true)
  if has_left { play.glance_at(none) }
  expect play.confirm() is not none
  expect play.game.commands == [drummer(if has_left { :right } else { :down }, 1)]
}

test "an aim doesn't outlast an undo" {
  var play = Play(:inning(0))
  play.select(2)
  play.aim_at(drummer(:right, 1))
  play.undo()
  play.select(2)
  expect play.preview() is none and play.confirm() is none
}
