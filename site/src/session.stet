// The game that's being played, and the command that the player is thinking about.
import ./forecast { Forecast }
import ./game { Game, Outcome }
import ./hint
import ./innings
import ./march { Command }
import ./parade
import ./play { Play }
import ./scores

var play = Play(scores.card.next_uncaught(innings.puzzles, 0) else 0)

pub var selected: Size? = none

// An aim stays until it's changed. A glance lasts while the pointer is on it, and shows in its
// place.
pub var aim: Command? = none
pub var glance: Command? = none

// What the latest command did, until the player turns to something else.
pub var report: Forecast? = none
pub var is_stumped = false

pub live inning: Size = @play.inning
pub live game: Game = @play.game
pub live puzzle = @play.puzzle()

// The ball doesn't land until the band has been seen to finish its march.
pub live outcome: Outcome = if parade.is_marching { :in_play } else { @game.outcome() }
pub live next_inning: Size? = scores.card.next_uncaught(innings.puzzles, @inning + 1)
pub live can_undo = @play.can_undo()

// The commands that the selected musician can be given.
pub live offered: List<Command> = match @selected {
  some(musician) if @game.can_command(musician) =>
    march.options(@game.band, musician).map(((command, _)) => command)
  else => []
}

pub live choices: List<Forecast> = @offered.map(command => Forecast(@game.band, command))
pub live previewed: Command? = if @glance is none { @aim } else { @glance }
pub live preview: Forecast? = @choices.first_where(choice => choice.command == @previewed)

pub fn select(musician: Size) {
  if @game.outcome() != :in_play or musician >= @game.band.size() { return }
  parade.cut_short()
  deselect()
  @selected = musician
}

pub fn deselect() {
  @selected = none
  aim_at(none)
  @report = none
  @is_stumped = false
}

pub fn aim_at(command: Command?) {
  @aim = command
  @glance = none
}

pub fn glance_at(command: Command?) { @glance = command }

// Gives the command that's being previewed, if there is one.
pub fn confirm() {
  if @preview is some(forecast) { give(forecast) }
}

fn give(take forecast: Forecast) {
  beats = @play.give(forecast.command) else return
  parade.perform(forecast.before, beats, forecast.command.direction, @game.outcome())
  deselect()
  @report = forecast
  if @game.outcome() == :caught { scores.record(@puzzle.title, @game.commands.size) }
}

// Previews a command that leads to a catch.
pub fn ask_for_hint() {
  if @game.outcome() != :in_play { return }
  if hint.next_command(@game, @puzzle.solution()) is some(command) {
    select(command.musician)
    aim_at(command)
    Window.focus("field")
  } else {
    deselect()
    @is_stumped = true
  }
}

pub fn undo_command() {
  parade.cut_short()
  deselect()
  @play.undo()
}

pub fn start_over() { begin(@inning) }

pub fn go_to(next: Size) {
  if next != @inning { begin(next) }
}

fn begin(next: Size) {
  parade.cut_short()
  deselect()
  @play = Play(next)
}
