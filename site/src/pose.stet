// Where each musician is drawn.
import ./band { Band }
import ./point { Point, middle_of }

pub data Pose {
  key musician: Size,
  at: Point,
  // Where her arrow ends. The leader has none.
  guide_at: Point?,
}

pub fn standing(band: Band) -> List<Pose> {
  List.filled_by(band.size(), musician => Pose {
    musician,
    at: middle_of(band.squares[musician]),
    guide_at: band.chain.guides[musician].map(guide => middle_of(band.squares[guide])),
  })
}
