// The player's best catch in each puzzle. The innings have one card, and made puzzles another.
import json { Json }
import ./innings
import ./layout { Chart }
import ./play { Play }
import ./puzzle { Puzzle }
import ./verdict { Verdict }

pub table Medal | mark: Str | words: Str {
  unplayed      | "·"       | "not caught yet"
  caught        | "✓"       | "caught"
  at_par        | "★"       | "caught at par"
}

// The fewest commands used in each inning. They're kept by title, so the innings can be reordered.
pub data InningCard { fewest: Map<Text, Int> = Map() }
InningCard is Json

// The fewest commands used in each made puzzle. A score belongs to the layout, whatever its title.
pub data MadeCard { fewest: Map<Chart, Int> = Map() }
MadeCard is Json

// Does nothing unless the ball has been caught in one of the innings.
pub fn InningCard.score(edit self, play: Play) {
  spec game = play.game
  claim if play.challenge is :inning(inning) and game.band.squares[game.tuba] == game.mark {
    is_scored(old @fewest, @fewest, innings.puzzles[inning].title, game.commands.size)
  } else {
    identical(self, old self)
  }

  if play.challenge is :inning(inning) and play.game.outcome() == :caught {
    keep_lower(edit @fewest, innings.puzzles[inning].title, play.game.commands.size)
  }
}

// Does nothing unless the ball has been caught in a made puzzle.
pub fn MadeCard.score(edit self, play: Play) {
  spec game = play.game
  claim if play.challenge is :made(made) and game.band.squares[game.tuba] == game.mark {
    is_scored(old @fewest, @fewest, made.verdict.layout.chart(), game.commands.size)
  } else {
    identical(self, old self)
  }

  if play.challenge is :made(made) and play.game.outcome() == :caught {
    keep_lower(edit @fewest, made.verdict.layout.chart(), play.game.commands.size)
  }
}

// A worse catch never replaces a better one, and no other puzzle gains, loses or changes a score.
spec fn is_scored<K: Key>(
  before: Map<K, Int>,
  after: Map<K, Int>,
  puzzle: K,
  commands: Int,
) -> Bool {
  after.get(puzzle) == min(commands, before.get(puzzle) else commands)
    and every other: K { other == puzzle or after.get(other) == before.get(other) }
}

fn keep_lower<K: Key + Copy + Owned>(edit fewest: Map<K, Int>, puzzle: K, commands: Int) {
  fewest[puzzle] = min(commands, fewest.get(puzzle) else commands)
}

pub fn InningCard.medal(self, puzzle: Puzzle) -> Medal {
  medal_for(@fewest.get(puzzle.title), puzzle.par())
}

pub fn MadeCard.medal(self, verdict: Verdict) -> Medal {
  medal_for(@fewest.get(verdict.layout.chart()), verdict.par() else return :unplayed)
}

fn medal_for(best: Int?, par: Size) -> Medal {
  commands = best else return :unplayed
  if commands <= par { :at_par } else { :caught }
}

// The first puzzle from `start` on that hasn't been caught, going round to the beginning.
pub fn InningCard.next_uncaught(self, puzzles: [Puzzle], start: Size) -> Size? {
  for ahead in 0..puzzles.size {
    inning = (start + ahead) % puzzles.size
    if @medal(puzzles[inning]) == :unplayed { return inning }
  }

  none
}
