// How a blocked musician finds a new guide.
import ./band { Band }
import ./chain { leads_to }

// She can follow anyone that she can see, apart from herself and her own followers.
pub fn is_eligible(band: Band, musician: Size, candidate: Size) -> Bool {
  require musician < band.size() and candidate < band.size()
  claim result == may_follow(band, musician, candidate)

  not band.chain.is_in_branch(candidate, musician)
    and band.field.has_clear_view(band.squares[musician], band.squares[candidate])
}

// She takes the nearest eligible guide, who may be the one she has. If there's none, she keeps
// hers.
pub fn adopt_nearest(edit band: Band, musician: Size) {
  require musician < band.size()
  spec before = old band
  claim band.squares == before.squares and band.field == before.field
  claim every other, guide in before.chain.guides {
    other == musician or band.chain.guides[other] == guide
  }

  claim is_her_choice(before, musician, band.chain.guides[musician])

  guide = nearest_eligible(band, musician) else return
  band.assign_guide(musician, guide)
}

fn nearest_eligible(band: Band, musician: Size) -> Size? {
  require musician < band.size()
  claim match result {
    some(guide) => is_nearest(band, musician, guide)
    none => every candidate in 0..band.size() { not may_follow(band, musician, candidate) }
  }

  here = band.squares[musician]
  var nearest: Size? = none
  for candidate, square in band.squares {
    invariant match nearest {
      some(guide) => guide < candidate and may_follow(band, musician, guide)
      none => true
    }

    invariant every earlier in 0..candidate {
      if may_follow(band, musician, earlier) {
        nearest is some(guide)
          and preference(band, musician, guide) <= preference(band, musician, earlier)
      }
    }

    if not is_eligible(band, musician, candidate) { continue }
    if nearest is some(best)
        and here.distance_squared(band.squares[best]) <= here.distance_squared(square) {
      continue
    }

    nearest = candidate
  }

  nearest
}

// The guide that she's left with, if she chooses while the band stands like this.
pub spec fn is_her_choice(band: Band, musician: Size, choice: Size?) -> Bool {
  if any candidate in 0..band.size() { may_follow(band, musician, candidate) } {
    choice is some(guide) and is_nearest(band, musician, guide)
  } else {
    choice == band.chain.guides[musician]
  }
}

spec fn may_follow(band: Band, musician: Size, candidate: Size) -> Bool {
  not leads_to(band.chain, candidate, musician) and every mascot in band.field.mascots {
    not mascot.is_between(band.squares[musician], band.squares[candidate])
  }
}

// Nobody eligible is nearer than `guide`, or as near with a lower uniform number.
spec fn is_nearest(band: Band, musician: Size, guide: Size) -> Bool {
  guide < band.size() and may_follow(band, musician, guide) and every other in 0..band.size() {
    if may_follow(band, musician, other) {
      preference(band, musician, guide) <= preference(band, musician, other)
    }
  }
}

spec fn preference(band: Band, musician: Size, candidate: Size) -> (Int, Int) {
  (band.squares[musician].distance_squared(band.squares[candidate]), candidate)
}
