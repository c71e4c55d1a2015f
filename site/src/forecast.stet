// What a command comes to, summed up for showing before it's given and after.
import ./band { Band, Halt }
import ./march { Command, marches_to, was_blocked }

pub type Forecast {
  pub readonly command: Command,
  pub readonly before: Band,
  pub readonly after: Band,
  // The latest halt of each musician who is blocked along the way.
  pub readonly halts: List<Halt>,
}
  claim marches_to(@before, @command, @after)

pub fn Forecast.new(before: Band, command: Command) -> Forecast {
  claim identical(result.before, before) and result.command == command

  beats = march.march(before, command)
  var halts = List<Halt>()
  for halt in beats.flat_map(beat => beat.halts) {
    halts.retain(earlier => earlier.musician != halt.musician)
    halts.push(halt)
  }

  Forecast { command, before, after: beats[beats.size - 1].band, halts }
}

pub fn Forecast.blocks(self, musician: Size) -> Bool { was_blocked(@halts, musician) }

// A march is in a straight line, so one of these two terms is always 0.
pub fn Forecast.steps_of(self, musician: Size) -> Int {
  (across, downward) = @after.squares[musician].offset_from(@before.squares[musician])
  across.abs() + downward.abs()
}

// Returns none if she ends up with the guide that she had.
pub fn Forecast.new_guide_of(self, musician: Size) -> Size? {
  guide = try @after.chain.guides[musician]
  if @before.chain.guides[musician] == guide { none } else { guide }
}
