// Where each musician is drawn, at rest or partway through a beat.
import math { pi }
import ./band { Band }
import ./grid { Direction }
import ./march { Beat, was_blocked }
import ./point { Point, middle_of }

pub data Pose {
  key musician: Size,
  at: Point,
  // Where her arrow ends. The leader has none.
  guide_at: Point?,
  // How far through her hop she is, from 0 on the ground to 1 at the top.
  lift: F64 = 0.0,
  is_blocked: Bool = false,
}

// A beat that's under way. Its progress runs from 0 to 1.
pub data Stride { before: Band, beat: Beat, direction: Direction, progress: F64 }

// How far someone leans into what's blocking her before she bounces back.
const lunge = 24.0

pub fn standing(band: Band) -> List<Pose> {
  List.filled_by(band.size(), musician => Pose {
    musician,
    at: middle_of(band.squares[musician]),
    guide_at: band.chain.guides[musician].map(guide => middle_of(band.squares[guide])),
  })
}

pub fn Stride.poses(self) -> List<Pose> {
  List.filled_by(@before.size(), musician => Pose {
    musician,
    at: @place_of(musician),
    guide_at: @arrow_end(musician),
    lift: if @before.squares[musician] == @beat.band.squares[musician] { 0.0 } else { @swing() },
    is_blocked: was_blocked(@beat.halts, musician),
  })
}

// Rises from 0 to 1 and falls back again, over the beat.
fn Stride.swing(self) -> F64 { (@progress * pi).sin() }

fn Stride.eased(self) -> F64 { (1.0 - (@progress * pi).cos()) / 2.0 }

fn Stride.place_of(self, musician: Size) -> Point {
  from = middle_of(@before.squares[musician])
  if was_blocked(@beat.halts, musician) {
    reach = lunge * @swing()
    return from.plus(F64(@direction.across) * reach, F64(@direction.downward) * reach)
  }

  from.toward(middle_of(@beat.band.squares[musician]), @eased())
}

// When she changes guides, her arrow swings from the old one to the new.
fn Stride.arrow_end(self, musician: Size) -> Point? {
  (from, to) = (try @before.chain.guides[musician], try @beat.band.chain.guides[musician])
  @place_of(from).toward(@place_of(to), @eased())
}
