// Anything that can be played: one of the innings, or a puzzle that a player has made.
import ./design { Design, Title }
import ./game { Game }
import ./innings { puzzles }
import ./layout { Layout }
import ./march { Command }
import ./puzzle { Puzzle, spare_commands }
import ./verdict { Verdict }

pub type Inning = Size where it < puzzles.size

pub type Challenge = inning(Inning) | made(Made)

// The id is its place in My puzzles.
pub type Made { pub readonly id: Text, pub readonly title: Title, pub readonly verdict: Verdict }
  // Only a puzzle with a par can be played or shared.
  claim @verdict.solution is not none

pub fn Made.of(take id: Text, take title: Title, take verdict: Verdict) -> Made? {
  claim (result is none) == (verdict.solution is none)
  claim if result is some(made) { made.title == title and identical(made.verdict, verdict) }

  if verdict.solution is none { none } else { Made { id, title, verdict } }
}

pub fn Made.design(self) -> Design { Design { title: @title, layout: @verdict.layout } }

pub fn Challenge.layout(self) -> Layout {
  match self {
    :inning(inning) => puzzles[inning].layout()
    :made(made) => made.verdict.layout
  }
}

// One of the shortest ways to make the catch.
pub fn Challenge.solution(self) -> List<Command> {
  match self {
    :inning(inning) => puzzles[inning].solution()
    :made(made) => made.verdict.solution else panic("it has a par")
  }
}

pub fn Challenge.par(self) -> Size { @solution().size }

pub fn Challenge.start(self) -> Game {
  claim result.commands.is_empty()
  claim match self {
    :inning(inning) => any Puzzle.start(puzzle) returned first {
      puzzle == puzzles[inning] and identical(result, first)
    }
    :made(made) => identical(result.band, made.verdict.layout.band)
      and (result.tuba, result.mark) == (made.verdict.layout.tuba, made.verdict.layout.mark)
      and made.verdict.par() == result.allowance - 1
  }

  match self {
    :inning(inning) => puzzles[inning].start()
    :made(made) => made.verdict.layout.start(@par() + spare_commands)
  }
}
