// Keeps the scorecard in the browser.
import storage
import ./innings { puzzles }
import ./play { Play }
import ./scorecard { Medal, Scorecard }

live saved = storage.slot("scorecard", Scorecard {})

pub live card: Scorecard = @saved.value
pub live medals: List<Medal> = puzzles.map(puzzle => @card.medal(puzzle))
pub live catches = @medals.count(medal => medal != :unplayed)
pub live stars = @medals.count(medal => medal == :at_par)

pub fn record(take play: Play) { @saved.change(it => it.score(play)) }
