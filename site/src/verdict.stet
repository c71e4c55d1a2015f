// A made puzzle's par. It's never saved or sent, so it can only come from a search of that layout.
import ./layout { Chart, Layout, is_chart_of }
import ./march { Command }
import ./par { catches, needs_more }
import ./solver

const highest_par = 4

// The solution is one of the shortest, or none if there's no catch in four commands or fewer.
pub type Verdict { pub readonly layout: Layout, pub readonly solution: List<Command>? }
  // Par is the fewest commands that catch in this layout.
  claim match @solution {
    some(commands) => 1 <= commands.size <= 4
      and catches(@layout.band, @layout.tuba, @layout.mark, commands)
      and needs_more(@layout.band, @layout.tuba, @layout.mark, commands.size - 1)
    none => needs_more(@layout.band, @layout.tuba, @layout.mark, 4)
  }

pub fn Verdict.new(take layout: Layout) -> Verdict {
  claim identical(result.layout, layout)

  solution = solver.shortest(layout.start(highest_par), highest_par)
  Verdict { layout, solution }
}

pub fn Verdict.par(self) -> Size? { @solution?.size }

// The verdicts that have been reached so far.
pub type Verdicts { by_chart: Map<Chart, Verdict> }
  claim every chart, verdict in @by_chart { is_chart_of(chart, verdict.layout) }

pub fn Verdicts.new() -> Verdicts { Verdicts { by_chart: Map() } }

pub fn Verdicts.add(edit self, take verdict: Verdict) {
  @by_chart[verdict.layout.chart()] = verdict
}

pub fn Verdicts.find(self, layout: Layout) -> Verdict? {
  // However late a search ends, its verdict is never taken for another layout's.
  claim if result is some(verdict) { verdict.layout.chart() == layout.chart() }

  @by_chart.get(layout.chart())
}
