// What the musicians are called, and what they play.
import ./chain { leader }

pub table Instrument | title: Str {
  mace               | "drum major"
  tuba               | "tuba"
  trumpet            | "trumpet"
  snare              | "snare drum"
  trombone           | "trombone"
  cymbals            | "cymbals"
  sax                | "saxophone"
  clarinet           | "clarinet"
}

const sections: List<Instrument> = [:clarinet, :trumpet, :snare, :trombone, :cymbals, :sax]

pub fn uniform_number(musician: Size) -> Int { musician + 1 }

pub fn name_of(musician: Size) -> Text { "No. {uniform_number(musician)}" }

// What a caption calls someone, in the middle of a sentence and at its start.
pub fn mention(musician: Size, tuba: Size) -> Text {
  if musician == tuba { "the tuba" } else { name_of(musician) }
}

pub fn subject(musician: Size, tuba: Size) -> Text {
  if musician == tuba { "The tuba" } else { name_of(musician) }
}

pub fn instrument_of(musician: Size, tuba: Size) -> Instrument {
  if musician == tuba { return :tuba }
  if musician == leader { :mace } else { sections[musician % sections.size] }
}
