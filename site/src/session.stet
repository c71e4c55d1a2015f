// The game that's being played, and the command that the player is thinking about.
import worker
import ./challenge { Challenge }
import ./focus
import ./forecast { Forecast }
import ./game { Game, Outcome }
import ./hint
import ./innings
import ./march { Command }
import ./parade
import ./play { Grip, Play }
import ./scores

// Why there's no hint to show.
pub type Setback = no_way | no_worker

var play = Play(opening())

// What the latest command did, until the player turns to something else.
pub var report: Forecast? = none
pub var setback: Setback? = none
pub live is_thinking = search_for_hint.running

pub live challenge: Challenge = @play.challenge
pub live inning: Size? = if @challenge is :inning(number) { number } else { none }
pub live game: Game = @play.game

// The ball doesn't land until the band has been seen to finish its march.
pub live outcome: Outcome = if parade.is_marching { :in_play } else { @game.outcome() }

pub live next_inning: Size? = if @inning is some(number) {
  scores.inning_card.next_uncaught(innings.puzzles, number + 1)
} else {
  none
}

pub live can_undo = @play.can_undo()

pub live selected: Size? = @play.selected
pub live choices: List<Forecast> = @play.choices
pub live offered: List<Command> = @choices.map(choice => choice.command)
pub live glance: Command? = @play.glance
pub live grip: Grip? = @play.grip
pub live previewed: Command? = @play.previewed()
pub live preview: Forecast? = @play.preview()

pub fn select(musician: Size) {
  if @game.outcome() != :in_play or musician >= @game.band.size() { return }
  settle()
  @play.select(musician)
}

// Every change to the game comes through here, so a hint never arrives for an earlier position.
pub fn deselect() {
  search_for_hint.stop()
  @play.deselect()
  @report = none
  @setback = none
}

// Ends whatever is under way, and leaves the game as it stands.
pub fn settle() {
  parade.cut_short()
  deselect()
}

pub fn take_hold(musician: Size, hold: Grip) {
  select(musician)
  @play.take_hold(hold)
}

pub fn let_go() { @play.let_go() }

pub fn aim_at(command: Command?) { @play.aim_at(command) }

pub fn glance_at(command: Command?) { @play.glance_at(command) }

// Gives the command that's being previewed, if there is one.
pub fn confirm() {
  forecast = @preview else return
  beats = @play.confirm() else return
  if @game.outcome() == :caught { scores.record(@play) }
  parade.perform(forecast.before, beats, forecast.command.direction, @game.outcome())
  deselect()
  @report = forecast
}

// Previews a command that leads to a catch.
pub fn ask_for_hint() {
  if @game.outcome() != :in_play or @is_thinking { return }
  deselect()
  match hint.by_the_book(@game, @challenge.solution()) {
    some(command) => suggest(command)
    none => search_for_hint(@game)
  }
}

action search_for_hint(position: Game) {
  restart if running

  match await worker.run(() => hint.by_search(position)) {
    some(some(command)) => suggest(command)
    some(none) => @setback = :no_way
    none => @setback = :no_worker
  }
}

fn suggest(command: Command) {
  select(command.musician)
  aim_at(command)
  focus.to_field()
}

pub fn undo_command() {
  settle()
  @play.undo()
}

pub fn start_over() { begin(@challenge) }

pub fn go_to(next: Size) {
  if next != @inning { begin(:inning(next)) }
}

pub fn return_to_innings() {
  if @inning is none { begin(opening()) } else { settle() }
}

fn opening() -> Challenge {
  :inning(scores.inning_card.next_uncaught(innings.puzzles, 0) else 0)
}

pub fn begin(next: Challenge) {
  settle()
  @play = Play(next)
}
