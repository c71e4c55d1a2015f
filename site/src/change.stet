// What the maker of a puzzle can do to its field. Each change redraws the chart, and `Layout.of`
// decides whether that's allowed.
import ./adoption { adopt_nearest }
import ./band { Band }
import ./chain { leader }
import ./field { Field }
import ./grid { Square }
import ./layout { Chart, Fault, Layout }
import ./march { chose_in_turn, is_her_turn }

pub type Piece = musician(Size) | fence | mascot | ring

pub type Change =
  | add_musician(Square)
  | add_fence(Square)
  | add_mascot(Square)
  | move(from: Square, to: Square)
  | remove(Square)
  | move_ring(Square)
  | set_guide(follower: Square, guide: Square)
  | choose_tuba(Square)
  | clear_obstacles
  | follow_nearest

pub type Refusal =
  | breaks(Fault)
  | nothing_there
  | nobody_there
  | leader_stays
  | tuba_stays
  | ring_stays

pub fn Refusal.words(self) -> Str {
  match self {
    :breaks(fault) => fault.words
    :nothing_there => "There's nothing on that square."
    :nobody_there => "There's no musician on that square."
    :leader_stays => "No. 1 is the leader, and can't be removed."
    :tuba_stays => "The tuba can't be removed. Choose another tuba first."
    :ring_stays => "The ring can be moved, but not removed."
  }
}

// A musician hides the ring that she stands on.
pub fn piece_at(layout: Layout, square: Square) -> Piece? {
  if layout.band.squares.find(square) is some(musician) { return :musician(musician) }
  if layout.band.field.fences.has(square) { return :fence }
  if layout.band.field.mascots.has(square) { return :mascot }
  if layout.mark == square { :ring } else { none }
}

pub fn changed(layout: Layout, change: Change) -> Layout fails Refusal {
  spec squares = layout.band.squares
  spec guides = layout.band.chain.guides

  // A new musician takes the next number, and follows No. 1.
  claim if succeeds and change is :add_musician(square) {
    result.band.squares == squares + [square]
      and result.band.chain.guides == guides + [some(leader)]
  }

  claim every gone, square in squares {
    if succeeds and change == :remove(square) { is_without(result, layout, gone) }
  }

  claim if change == :follow_nearest {
    succeeds
      and differs_only_in_guides(result, layout)
      and all_chose_in_turn(layout.band, result.band)
  }

  var chart = layout.chart()
  match change {
    :add_musician(square) => {
      chart.squares.push(square)
      chart.guides.push(leader)
    }
    :add_fence(square) => chart.field.fences.push(square)
    :add_mascot(square) => chart.field.mascots.push(square)
    :move(from, to) => match piece_at(layout, from) else fail :nothing_there {
      :musician(musician) => chart.squares[musician] = to
      :fence => chart.field.fences = moved(chart.field.fences, from, to)
      :mascot => chart.field.mascots = moved(chart.field.mascots, from, to)
      :ring => chart.mark = to
    }
    :remove(square) => match piece_at(layout, square) else fail :nothing_there {
      :musician(musician) => chart = without(layout, musician)
      :fence => chart.field.fences.retain(other => other != square)
      :mascot => chart.field.mascots.retain(other => other != square)
      :ring => fail :ring_stays
    }
    :move_ring(square) => chart.mark = square
    :set_guide(follower, guide) =>
      chart.guides[musician_at(layout, follower)] = musician_at(layout, guide)
    :choose_tuba(square) => chart.tuba = musician_at(layout, square)
    :clear_obstacles => chart.field = Field {}
    :follow_nearest => chart.guides = following_nearest(layout.band).chain.guides
  }

  Layout.of(chart) catch fault { fail :breaks(fault) }
}

// A musician's number is her place in `squares`, and the leader is always the first.
pub spec fn differs_only_in_guides(after: Layout, before: Layout) -> Bool {
  after.band.squares == before.band.squares
    and after.band.field == before.band.field
    and (after.tuba, after.mark) == (before.tuba, before.mark)
}

// Everyone but the leader chose by the rule for those who are blocked in a game.
pub spec fn all_chose_in_turn(before: Band, after: Band) -> Bool {
  every musician in 1..before.size() { chose_in_turn(before, after, musician) }
}

// `gone` is neither the leader nor the tuba. Her direct followers take her guide, and higher
// numbers move down by one.
spec fn is_without(after: Layout, before: Layout, gone: Size) -> Bool {
  gone != leader
    and gone != before.tuba
    and after.band.squares == before.band.squares.without(gone)
    and old_number(after.tuba, gone) == before.tuba
    and every musician, found in after.band.chain.guides {
      had = before.band.chain.guides[old_number(musician, gone)]
      if found is some(guide) {
        old_number(guide, gone) == if had == gone { before.band.chain.guides[gone] } else { had }
      }
    }
}

spec fn old_number(musician: Size, gone: Size) -> Int {
  if musician < gone { musician } else { musician + 1 }
}

fn without(layout: Layout, gone: Size) -> Chart fails Refusal {
  require gone < layout.band.size()

  heir = layout.band.chain.guides[gone] else fail :leader_stays
  if gone == layout.tuba { fail :tuba_stays }
  var chart = layout.chart()
  _ = chart.squares.remove(gone)
  _ = chart.guides.remove(gone)
  chart.guides = chart.guides.map(
    found => found.map(guide => renumbered(if guide == gone { heir } else { guide }, gone))
  )
  chart.tuba = renumbered(chart.tuba, gone)
  chart
}

fn renumbered(musician: Size, gone: Size) -> Size {
  if musician > gone { musician - 1 } else { musician }
}

// Everyone chooses once, in uniform order, as those who are blocked in a game do.
fn following_nearest(start: Band) -> Band {
  claim result.squares == start.squares and result.field == start.field
  claim all_chose_in_turn(start, result)

  var band = copy start
  for musician in 1..start.size() {
    invariant band.squares == start.squares and band.field == start.field
    invariant every later in musician..start.size() {
      band.chain.guides[later] == start.chain.guides[later]
    }

    invariant every earlier in 1..musician { chose_in_turn(start, band, earlier) }

    spec turn = band
    adopt_nearest(edit band, musician)
    prove is_her_turn(turn, start, band, musician)
  }

  band
}

fn moved(squares: [Square], from: Square, to: Square) -> List<Square> {
  squares.map(square => if square == from { to } else { square })
}

fn musician_at(layout: Layout, square: Square) -> Size fails Refusal {
  layout.band.squares.find(square) else fail :nobody_there
}
