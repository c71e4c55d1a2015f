// One attempt at a puzzle: a band, a falling ball, and the commands that have been given so far.
import ./band { Band }
import ./grid { Square }
import ./march { Beat, Command, is_march, marches_to }

pub type Outcome = in_play | caught | dropped

pub type Game {
  pub readonly band: Band,
  pub readonly tuba: Size,
  // The ball will come down here, once `allowance` commands have been given.
  pub readonly mark: Square,
  pub readonly allowance: Size,
  pub readonly commands: List<Command>,
}
  claim @tuba < @band.size()
  claim @commands.size <= @allowance
  // The tuba player refuses to break formation.
  claim every command in @commands { command.musician != @tuba }

pub fn Game.new(take band: Band, tuba: Size, mark: Square, allowance: Size) -> Game {
  require tuba < band.size()
  claim identical(result.band, band) and result.commands.is_empty()
  claim (result.tuba, result.mark, result.allowance) == (tuba, mark, allowance)

  Game { band, tuba, mark, allowance, commands: [] }
}

pub fn Game.commands_left(self) -> Size { @allowance - @commands.size }

pub fn Game.outcome(self) -> Outcome {
  claim (result == :caught) == (@band.squares[@tuba] == @mark)
  claim (result == :in_play) == (@band.squares[@tuba] != @mark and @commands.size < @allowance)

  if @band.squares[@tuba] == @mark { return :caught }
  if @commands_left() == 0 { :dropped } else { :in_play }
}

pub fn Game.can_command(self, musician: Size) -> Bool {
  @outcome() == :in_play and musician < @band.size() and musician != @tuba
}

// Carries out a command, and returns its beats. Returns none if it's refused.
pub fn Game.give(edit self, command: Command) -> List<Beat>? {
  claim (result is none)
    == (old @outcome() != :in_play
      or command.musician == @tuba
      or command.musician >= old @band.size())
  claim @tuba == old @tuba and @mark == old @mark and @allowance == old @allowance
  claim match result {
    some(beats) =>
      @commands == old @commands + [command] and identical(beats[beats.size - 1].band, @band)
    none => identical(self, old self)
  }

  claim if result is some(beats) { is_march(old @band, command, beats) }
  claim if result is not none { is_one_command_on(old self, self) }

  if not @can_command(command.musician) { return none }
  beats = march.march(@band, command)
  @band = beats[beats.size - 1].band
  @commands.push(command)
  beats
}

// Whether `after` is `before` with one more command, given in time and carried out by the rules.
pub spec fn is_one_command_on(before: Game, after: Game) -> Bool {
  before.outcome() == :in_play
    and (after.tuba, after.mark, after.allowance) == (before.tuba, before.mark, before.allowance)
    and after.commands.last() is some(command)
    and after.commands == before.commands + [command]
    and marches_to(before.band, command, after.band)
}
