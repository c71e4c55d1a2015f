// The player's best catch in each puzzle.
import json { Json }
import ./innings
import ./layout { Chart }
import ./play { Play }
import ./puzzle { Puzzle }
import ./verdict { Verdict }

pub table Medal | mark: Str | words: Str {
  unplayed      | "·"       | "not caught yet"
  caught        | "✓"       | "caught"
  at_par        | "★"       | "caught at par"
}

// The fewest commands used, by title, so that the puzzles can be reordered.
pub data Scorecard { fewest: Map<Text, Int> = Map() }
Scorecard is Json

// Does nothing unless the ball has been caught in one of the innings.
pub fn Scorecard.score(edit self, play: Play) {
  spec game = play.game
  claim if play.challenge is :inning(inning) and game.band.squares[game.tuba] == game.mark {
    title = innings.puzzles[inning].title
    @fewest.get(title) == min(game.commands.size, (old @fewest).get(title) else game.commands.size)
      // No other inning gains, loses or changes a score.
      and every other: Text {
        other == title or @fewest.get(other) == (old @fewest).get(other)
      }
  } else {
    identical(self, old self)
  }

  if play.challenge is :inning(inning) and play.game.outcome() == :caught {
    @record(innings.puzzles[inning].title, play.game.commands.size)
  }
}

fn Scorecard.record(edit self, title: Str, commands: Int) {
  // A worse catch never replaces a better one.
  claim @fewest.get(title) == min(commands, (old @fewest).get(title) else commands)
  claim every other, best in old @fewest { other == title or @fewest.get(other) == best }

  @fewest[title] = min(commands, @fewest.get(title) else commands)
}

pub fn Scorecard.medal(self, puzzle: Puzzle) -> Medal {
  medal_for(@fewest.get(puzzle.title), puzzle.par())
}

fn medal_for(best: Int?, par: Size) -> Medal {
  commands = best else return :unplayed
  if commands <= par { :at_par } else { :caught }
}

// The first puzzle from `start` on that hasn't been caught, going round to the beginning.
pub fn Scorecard.next_uncaught(self, puzzles: [Puzzle], start: Size) -> Size? {
  for ahead in 0..puzzles.size {
    inning = (start + ahead) % puzzles.size
    if @medal(puzzles[inning]) == :unplayed { return inning }
  }

  none
}

// The same for made puzzles. A score belongs to the exact layout, whatever its title.
pub data MadeCard { fewest: Map<Chart, Int> = Map() }
MadeCard is Json

pub fn MadeCard.score(edit self, play: Play) {
  spec game = play.game
  claim if play.challenge is :made(made) and game.band.squares[game.tuba] == game.mark {
    chart = made.verdict.layout.chart()
    @fewest.get(chart) == min(game.commands.size, (old @fewest).get(chart) else game.commands.size)
      and every other: Chart {
        other == chart or @fewest.get(other) == (old @fewest).get(other)
      }
  } else {
    identical(self, old self)
  }

  if play.challenge is :made(made) and play.game.outcome() == :caught {
    (chart, commands) = (made.verdict.layout.chart(), play.game.commands.size)
    @fewest[chart] = min(commands, @fewest.get(chart) else commands)
  }
}

pub fn MadeCard.medal(self, verdict: Verdict) -> Medal {
  medal_for(@fewest.get(verdict.layout.chart()), verdict.par() else return :unplayed)
}
