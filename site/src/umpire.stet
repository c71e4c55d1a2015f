// Works out the par of made puzzles, in workers, so that the page goes on answering.
import worker
import ./challenge { Made }
import ./design { Design }
import ./layout { Layout }
import ./verdict { Verdict, Verdicts }

var verdicts = Verdicts()

// It's none until a search of this layout has ended.
pub fn verdict_on(layout: Layout) -> Verdict? { @verdicts.find(layout) }

// It's none unless the puzzle is known to have a par.
pub fn playable(id: Str, design: Design) -> Made? {
  Made.of(id, design.title, try verdict_on(design.layout))
}

// Returns none if the search couldn't be started.
pub fn judge(layout: Layout) -> Verdict? {
  if verdict_on(layout) is some(known) { return known }
  found = await worker.run(() => Verdict(layout))
  if found is some(verdict) { @verdicts.add(verdict) }
  found
}
