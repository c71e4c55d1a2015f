// Puts the game into words.
import ./band { Blocker, Halt }
import ./forecast { Forecast }
import ./game { Game }
import ./march { Command }
import ./roster { mention, name_of, subject }

// A march into the wall can block the whole band, and the caption only has room for this many.
const halts_told = 2

// A search runs in a worker, whose script is only loaded once it's needed.
pub const no_worker_words = "The search couldn't start. Check your connection, and try again."

pub fn describe_command(command: Command) -> Text {
  "{name_of(command.musician)}, {command.direction.name} {command.steps}"
}

pub fn describe_selection(game: Game, musician: Size) -> Text {
  if musician == game.tuba {
    guide = game.band.chain.guides[musician] else return "The tuba refuses to break formation."
    return "The tuba refuses to break formation. Try moving his guide, {name_of(guide)}."
  }

  followers = game.band.chain.follower_count(musician)
  company = if followers == 0 {
    "no followers"
  } else {
    followers.with_noun("follower", "followers")
  }

  tuba = if game.band.chain.is_in_branch(game.tuba, musician) {
    " The tuba goes with her."
  } else {
    ""
  }

  advice = if march.options(game.band, musician).is_empty() {
    "She has no room to march."
  } else {
    "Pick a dot to march to."
  }

  "{name_of(musician)} has {company}.{tuba} {advice}"
}

pub fn describe_march(forecast: Forecast, tuba: Size) -> Text {
  Command { musician, direction, .. } = forecast.command
  var sentences = List<Text>()
  steps = forecast.steps_of(musician)
  if steps > 0 {
    sentences.push("{name_of(musician)} marches {direction.name} {steps}.")
  }

  // The tuba matters most, and then the musician who was given the command.
  halts = forecast.halts.sorted_by(halt => (halt.musician != tuba, halt.musician != musician))
  told = min(halts.size, halts_told)
  for halt in halts[..told] { sentences.push(describe_halt(forecast, halt, tuba)) }
  match halts.size - told {
    0 => {}
    1 => sentences.push("One more is blocked too.")
    others => sentences.push("Another {others} are blocked too.")
  }

  sentences.join(" ")
}

fn describe_halt(forecast: Forecast, halt: Halt, tuba: Size) -> Text {
  blocked = "{subject(halt.musician, tuba)} is blocked by {describe_blocker(halt.blocker, tuba)}"
  guide = forecast.after.chain.guides[halt.musician] else return "{blocked}."
  verb = if forecast.new_guide_of(halt.musician) is none { "keeps" } else { "adopts" }
  "{blocked} and {verb} {mention(guide, tuba)}."
}

fn describe_blocker(blocker: Blocker, tuba: Size) -> Text {
  match blocker {
    :obstacle(:wall) => "the wall"
    :obstacle(:fence) => "the fence"
    :obstacle(:mascot) => "a mascot"
    :bandmate(musician) => mention(musician, tuba)
  }
}
