// The player's best catch in each puzzle.
import json { Json }
import ./innings
import ./play { Play }
import ./puzzle { Puzzle }

pub table Medal | mark: Str | words: Str {
  unplayed      | "·"       | "not caught yet"
  caught        | "✓"       | "caught"
  at_par        | "★"       | "caught at par"
}

// The fewest commands used, by title, so that the puzzles can be reordered.
pub data Scorecard { fewest: Map<Text, Int> = Map() }
Scorecard is Json

// Does nothing unless the ball has been caught.
pub fn Scorecard.score(edit self, play: Play) {
  spec game = play.game
  spec title = innings.puzzles[play.inning].title
  claim if game.band.squares[game.tuba] == game.mark {
    @fewest.get(title) == min(game.commands.size, (old @fewest).get(title) else game.commands.size)
  } else {
    identical(self, old self)
  }

  // No other inning gains, loses or changes a score.
  claim every other: Text {
    other == title or @fewest.get(other) == (old @fewest).get(other)
  }

  if play.game.outcome() == :caught { @record(play.puzzle().title, play.game.commands.size) }
}

fn Scorecard.record(edit self, title: Str, commands: Int) {
  // A worse catch never replaces a better one.
  claim @fewest.get(title) == min(commands, (old @fewest).get(title) else commands)
  claim every other, best in old @fewest { other == title or @fewest.get(other) == best }

  @fewest[title] = min(commands, @fewest.get(title) else commands)
}

pub fn Scorecard.medal(self, puzzle: Puzzle) -> Medal {
  commands = @fewest.get(puzzle.title) else return :unplayed
  if commands <= puzzle.par() { :at_par } else { :caught }
}

// The first puzzle from `start` on that hasn't been caught, going round to the beginning.
pub fn Scorecard.next_uncaught(self, puzzles: [Puzzle], start: Size) -> Size? {
  for ahead in 0..puzzles.size {
    inning = (start + ahead) % puzzles.size
    if @medal(puzzles[inning]) == :unplayed { return inning }
  }

  none
}
