// A puzzle as it's written down, and the game that starts from it.
import ./game { Game }
import ./grid { Direction }
import ./layout { Chart, Layout }
import ./march { Command, Steps }
import ./sketch { Sketch }

// The ball stays up for this many more commands than the shortest answer needs.
pub const spare_commands = 1

pub data Puzzle {
  title: Text,
  tip: Text,
  picture: Text,
  guides: Text,
  tuba_number: Size,
  // One of the shortest answers. Each command begins with a uniform number.
  answer: List<(Size, Direction, Steps)>,
}

// The fewest commands that can make the catch.
pub fn Puzzle.par(self) -> Size { @answer.size }

pub fn Puzzle.start(self) -> Game {
  claim result.commands.is_empty() and result.allowance == @par() + 1

  @layout().start(@par() + spare_commands)
}

pub fn Puzzle.layout(self) -> Layout {
  Sketch { squares, guides, field } =
    Sketch.of(@picture, @guides) else panic("a puzzle's sketch can't be read")
  [mark] = sketch.find_all(@picture, "*") else panic("a puzzle needs one mark")
  chart = Chart { squares, guides, field, tuba: @tuba_number - 1, mark }
  Layout.of(chart) catch _ { panic("a puzzle breaks a rule") }
}

pub fn Puzzle.solution(self) -> List<Command> {
  @answer.map(((number, direction, steps)) => Command { musician: number - 1, direction, steps })
}
