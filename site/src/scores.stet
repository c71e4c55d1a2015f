// Keeps the scorecards in the browser.
import storage
import ./innings { puzzles }
import ./play { Play }
import ./scorecard { InningCard, MadeCard, Medal }

live saved_innings = storage.slot("scorecard", InningCard {})
live saved_made = storage.slot("made-scores", MadeCard {})

pub live inning_card: InningCard = @saved_innings.value
pub live made_card: MadeCard = @saved_made.value
pub live medals: List<Medal> = puzzles.map(puzzle => @inning_card.medal(puzzle))
pub live catches = @medals.count(medal => medal != :unplayed)
pub live stars = @medals.count(medal => medal == :at_par)

pub fn record(take play: Play) {
  match play.challenge {
    :inning(_) => @saved_innings.change(it => it.score(play))
    :made(_) => @saved_made.change(it => it.score(play))
  }
}
