import ./grid { Direction }
import ./helpers { at, band_of, random_band }
import ./march { Steps }

// No. 3 is the tuba.
fn told(picture: Str, number: Int, direction: Direction, steps: Steps) -> Text {
  describe_march(Forecast(band_of(picture), Command { musician: number - 1, direction, steps }), 2)
}

test "a march says who was blocked, by what, and whom they follow now" {
  expect told("1 2 3", 1, :down, 2) == "No. 1 marches down 2."
  expect told("1 2 3\n. # M", 1, :down, 1)
    == "No. 1 marches down 1. The tuba is blocked by a mascot and keeps No. 1. "
      + "No. 2 is blocked by the fence and adopts the tuba."
}

test "only the steps that she really takes are counted" {
  expect told("1 2 . 3", 2, :right, 2)
    == "No. 2 marches right 1. No. 2 is blocked by the tuba and adopts the tuba."
  expect told("1 . 2 3", 2, :up, 1) == "No. 2 is blocked by the wall and adopts the tuba."
}

test "a pile-up is summed up, and someone who is blocked twice counts once" {
  expect told("1 2 3 4 5\n. # # # #", 1, :down, 2).ends_with(". Another 2 are blocked too.")
  expect told("1 2 3 4\n. # # #", 1, :down, 2).ends_with(". One more is blocked too.")
  expect told("1 2\n. #\n.\n.\n.\n3", 1, :down, 1)
    == "No. 1 marches down 1. No. 2 is blocked by the fence and keeps No. 1."
  expect told("1 2\n. #\n.\n.\n3", 1, :down, 2)
    == "No. 1 marches down 2. No. 2 is blocked by the fence and keeps No. 1."
}

test "the player is asked for a dot just when the musician has one" (seed: u32) {
  game = Game(random_band(seed, 9), 8, at(1, 1), 1)
  for musician in 0..8 {
    has_dots = not march.options(game.band, musician).is_empty()
    expect describe_selection(game, musician).contains("Pick a dot") == has_dots
  }
}

test "no caption gives the tuba's number, or calls the wall a fence" (seed: u32, number: u8) {
  band = random_band(seed, 6)
  tuba = Int(number) % band.size()
  game = Game(band, tuba, at(1, 1), 1)
  for musician in 0..band.size() {
    var captions: List<Text> = [describe_selection(game, musician)]
    for command in march.options(band, musician) {
      if musician != tuba { captions.push(describe_march(Forecast(band, command), tuba)) }
    }

    expect not captions.any(caption => caption.contains(name_of(tuba)))
    expect not band.field.fences.is_empty() or not captions.any(told => told.contains("fence"))
  }
}
