import ./helpers { band_of, guides_of }

// The guides once the musician with this uniform number has chosen.
fn after_choice(number: Int, picture: Str, guides: Str = "") -> Text {
  var band = band_of(picture, guides)
  adopt_nearest(edit band, number - 1)
  guides_of(band)
}

test "the nearest musician wins, by the straight line" {
  expect after_choice(2, "2 . . 1\n.\n. . 3") == "2>3 3>1"
}

test "a tie goes to the lower uniform number, on either side" {
  expect after_choice(2, "3 2 4 . 1") == "2>3 3>1 4>1"
  expect after_choice(2, "4 2 3 . 1") == "2>3 3>1 4>1"
}

test "her own followers are passed over, however indirect" {
  expect after_choice(2, "4 2 3 . 5 1", "3>2 4>3") == "2>5 3>2 4>3 5>1"
}

test "she sees over a fence, but not through a mascot" {
  expect after_choice(2, "3 # 2 . . 4 1") == "2>3 3>1 4>1"
  expect after_choice(2, "3 M 2 . . 4 1") == "2>4 3>1 4>1"
}

test "she keeps her guide if that's the nearest, or if she can see nobody" {
  expect after_choice(2, "3 2 . 1", "2>3") == "2>3 3>1"
  expect after_choice(2, "2 M 1 3", "2>3") == "2>3 3>1"
}

test "the leader never takes a guide" { expect after_choice(1, "1 2 3") == "2>1 3>1" }
