// The puzzle on show, and the command that the player is thinking about. The page keeps one of
// these in a var, so no handler can break its claims.
import ./challenge { Challenge }
import ./forecast { Forecast }
import ./game { Game, is_one_command_on }
import ./march { Beat, Command }
import ./one_outcome { are_alike, marches_end_alike }

// The pointer that's holding the selected musician, and where in the window it took hold.
pub data Grip { pointer: Int, x: F64, y: F64 }

pub type Play {
  pub readonly challenge: Challenge,
  pub readonly game: Game,
  // The game as it stood before each command, for Undo.
  earlier: List<Game>,
  pub readonly selected: Size? = none,
  // The commands that the selected musician can be given.
  pub readonly choices: List<Forecast> = [],
  // An aim stays until it's changed. A glance lasts while the pointer is on it, and shows in its
  // place.
  aim: Command? = none,
  pub readonly glance: Command? = none,
  pub readonly grip: Grip? = none,
}
  // The game is the one that the puzzle began with, changed only by the commands that it counts.
  claim every method {
    identical(@challenge, old @challenge)
      and identical(game_at(@earlier, @game, 0), game_at(old @earlier, old @game, 0))
  }
  claim every i, before in @earlier { is_one_command_on(before, game_at(@earlier, @game, i + 1)) }
  claim @game.commands.size == @earlier.size
  claim every method except [confirm, undo] {
    identical(@game, old @game) and identical(@earlier, old @earlier)
  }
  // No choice is out of date, or one that the game would refuse.
  claim every choice in @choices {
    identical(choice.before, @game.band)
      and @selected == choice.command.musician
      and @game.can_command(choice.command.musician)
  }
  // A drag never outlasts the selection or the game that it began in.
  claim @grip is none or @selected is not none
  claim every method except [take_hold] {
    @grip is none
      or (identical(@grip, old @grip)
        and @selected == old @selected
        and identical(@game, old @game))
  }

spec fn game_at(earlier: [Game], latest: Game, commands: Int) -> Game {
  if commands < earlier.size { earlier[commands] } else { latest }
}

pub fn Play.new(challenge: Challenge) -> Play {
  claim identical(result.challenge, challenge) and result.earlier.is_empty()
  claim any Challenge.start(started) returned first {
    identical(started, challenge) and identical(result.game, first)
  }

  Play { challenge, game: challenge.start(), earlier: [] }
}

pub fn Play.select(edit self, musician: Size) {
  // Nothing is left over from the last selection, even if it was of her.
  claim @selected == musician and @previewed() is none and @grip is none

  @deselect()
  @selected = musician
  if not @game.can_command(musician) { return }
  @choices = march.options(@game.band, musician).map(command => Forecast(@game.band, command))
  prove every choice in @choices { choice.command.musician == musician }
}

pub fn Play.deselect(edit self) {
  claim @selected is none

  @let_go()
  @selected = none
  @choices = []
  @aim_at(none)
}

pub fn Play.take_hold(edit self, grip: Grip) {
  if @selected is not none { @grip = grip }
}

pub fn Play.let_go(edit self) { @grip = none }

pub fn Play.aim_at(edit self, command: Command?) {
  claim @previewed() == command

  @aim = command
  @glance = none
}

pub fn Play.glance_at(edit self, command: Command?) { @glance = command }

pub fn Play.previewed(self) -> Command? {
  if @glance is none { @aim } else { @glance }
}

pub fn Play.preview(self) -> Forecast? {
  // It's of the command that the player is pointing at, whenever that's one of the choices.
  spec wanted = if @glance is some(glance) { some(glance) } else { @aim }
  claim match result {
    some(shown) => wanted == shown.command
    none => every choice in @choices { wanted != choice.command }
  }

  command = try @previewed()
  @choices.first_where(choice => choice.command == command)
}

// Gives the command that's being previewed, and returns its beats.
pub fn Play.confirm(edit self) -> List<Beat>? {
  claim (result is none) == (old @preview() is none)

  // It does what its preview showed, and leaves the game as it was for Undo.
  claim match old @preview() {
    some(shown) => are_alike(@game.band, shown.after)
      and @game.commands == old @game.commands + [shown.command]
      and identical(@earlier, old @earlier + [old @game])
    none => identical(self, old self)
  }

  forecast = try @preview()
  @deselect()
  @earlier.push(@game)
  beats = try @game.give(forecast.command)
  proof marches_end_alike(forecast.before, forecast.command, @game.band, forecast.after)
  beats
}

pub fn Play.can_undo(self) -> Bool {
  claim result == (@game.commands.size > 0)

  not @earlier.is_empty()
}

pub fn Play.undo(edit self) {
  // The game is just as it was before the latest command, and the others can still be undone.
  claim if old @can_undo() {
    identical(@earlier + [@game], old @earlier)
  } else {
    identical(@game, old @game)
  }

  @deselect()
  if @earlier.pop() is some(before) { @game = before }
}
