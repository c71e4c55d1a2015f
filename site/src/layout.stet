// A puzzle's starting position. Edits, saved puzzles and links all begin as charts, and only
// `Layout.of` turns a chart into something that the page can show.
import json { Json }
import ./band { Band, are_distinct }
import ./chain { Chain, leader }
import ./field { Field }
import ./game { Game }
import ./grid { Square, column_count }

// A chart may break any rule.
pub data Chart {
  squares: List<Square>,
  guides: List<Size?>,
  field: Field,
  tuba: Size,
  mark: Square,
}

Chart is Json

pub table Fault    | words: Str {
  too_few          | "A band needs at least two musicians."
  too_many         | "A band has nine musicians at most."
  leader_follows   | "No. 1 is the leader, and follows nobody."
  no_guide         | "Everyone but the leader needs one guide."
  circle           | "Guides can't go round in a circle, so nobody can follow her own follower."
  no_tuba          | "One of the band has to be the tuba."
  tuba_leads       | "No. 1 is the leader, and is never the tuba."
  shared_square    | "No two musicians or obstacles can share a square."
  ring_on_obstacle | "The ring can't lie under a fence or a mascot."
  ring_under_tuba  | "The ring can't lie under the tuba."
}

// The band brings its own rules: one guide each, no circles, and an open square for everyone.
pub type Layout { pub readonly band: Band, pub readonly tuba: Size, pub readonly mark: Square }
  claim 2 <= @band.squares.size <= 9
  claim @tuba < @band.squares.size and @tuba != leader
  claim @band.squares[@tuba] != @mark
  claim not @band.field.fences.has(@mark) and not @band.field.mascots.has(@mark)
  // No two obstacles share a square.
  claim are_distinct(@band.field.fences) and are_distinct(@band.field.mascots)
  claim every fence in @band.field.fences { not @band.field.mascots.has(fence) }
  // So a layout has just one chart, in whatever order its obstacles were put down.
  claim is_in_reading_order(@band.field.fences) and is_in_reading_order(@band.field.mascots)

pub fn Layout.of(chart: Chart) -> Layout fails Fault {
  claim if succeeds {
    (result.tuba, result.mark) == (chart.tuba, chart.mark)
      and result.band.squares == chart.squares
      and result.band.chain.guides == chart.guides
      and is_permutation(result.band.field.fences, chart.field.fences)
      and is_permutation(result.band.field.mascots, chart.field.mascots)
  }

  // Nothing is refused or altered if it keeps the rules.
  claim every layout: Layout {
    if is_chart_of(chart, layout) { succeeds and is_chart_of(chart, result) }
  }

  size = chart.squares.size
  if size < 2 { fail :too_few }
  if size > 9 { fail :too_many }
  if chart.tuba >= size { fail :no_tuba }
  if chart.tuba == leader { fail :tuba_leads }
  if chart.guides.size != size { fail :no_guide }
  if chart.guides[leader] is not none { fail :leader_follows }
  if not chart.guides[1..].all(found => found is some(guide) and guide < size) { fail :no_guide }
  chain = Chain.of(chart.guides) else fail :circle

  field = Field {
    fences: chart.field.fences.sorted_by(reading_order),
    mascots: chart.field.mascots.sorted_by(reading_order),
  }

  if has_repeats(field.fences) or has_repeats(field.mascots) { fail :shared_square }
  if field.fences.any(fence => field.mascots.has(fence)) { fail :shared_square }
  band = Band.of(field, chart.squares, chain) else fail :shared_square
  if not band.field.is_open(chart.mark) { fail :ring_on_obstacle }
  if band.squares[chart.tuba] == chart.mark { fail :ring_under_tuba }
  Layout { band, tuba: chart.tuba, mark: chart.mark }
}

// Two layouts are the same just when their charts are equal.
pub fn Layout.chart(self) -> Chart {
  claim is_chart_of(result, self)

  Chart {
    squares: @band.squares,
    guides: @band.chain.guides,
    field: @band.field,
    tuba: @tuba,
    mark: @mark,
  }
}

pub spec fn is_chart_of(chart: Chart, layout: Layout) -> Bool {
  chart.squares == layout.band.squares
    and chart.guides == layout.band.chain.guides
    and chart.field == layout.band.field
    and (chart.tuba, chart.mark) == (layout.tuba, layout.mark)
}

pub fn Layout.start(self, allowance: Size) -> Game { Game(@band, @tuba, @mark, allowance) }

fn reading_order(square: Square) -> Int { square.row * column_count + square.column }

spec fn is_in_reading_order(squares: [Square]) -> Bool {
  every later in 0..squares.size {
    every earlier in 0..later {
      reading_order(squares[earlier]) <= reading_order(squares[later])
    }
  }
}

fn has_repeats(squares: [Square]) -> Bool {
  claim result == not are_distinct(squares)

  for i, square in squares {
    if squares[..i].has(square) { return true }
  }

  false
}
