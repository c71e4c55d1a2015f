// Keeps the scorecards in the browser.
import storage
import ./innings { puzzles }
import ./play { Play }
import ./scorecard { MadeCard, Medal, Scorecard }

live saved = storage.slot("scorecard", Scorecard {})
live saved_made = storage.slot("made-scores", MadeCard {})

pub live card: Scorecard = @saved.value
pub live made_card: MadeCard = @saved_made.value
pub live medals: List<Medal> = puzzles.map(puzzle => @card.medal(puzzle))
pub live catches = @medals.count(medal => medal != :unplayed)
pub live stars = @medals.count(medal => medal == :at_par)

pub fn record(take play: Play) {
  match play.challenge {
    :inning(_) => @saved.change(it => it.score(play))
    :made(_) => @saved_made.change(it => it.score(play))
  }
}
