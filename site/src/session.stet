// The game that's being played, and the command that the player is thinking about.
import extra/undo
import ./game { Game }
import ./innings
import ./march { Command }

pub var inning: Size = 0
pub var game: Game = innings.puzzles[0].start()
var history = undo.History<Game>.new()

pub var selected: Size? = none

pub live puzzle = innings.puzzles[@inning]
pub live can_undo = @history.can_undo()

// The commands that the selected musician can be given.
pub live choices: List<Command> = match @selected {
  some(musician) if @game.can_command(musician) =>
    march.options(@game.band, musician).map(((command, _)) => command)
  else => []
}

pub fn select(musician: Size) {
  if @game.outcome() == :in_play and musician < @game.band.size() { @selected = musician }
}

pub fn deselect() { @selected = none }

pub fn give(command: Command) {
  before = copy @game
  if @game.give(command) is none { return }
  @history.record(before)
  deselect()
}

pub fn undo_command() {
  deselect()
  @history.undo(edit @game)
}

pub fn start_over() {
  deselect()
  @history.clear()
  @game = @puzzle.start()
}
