// A line score, with a button for each inning.
import ./layout { Layout }
import ./scores
import ./session
import ./umpire
import ./usher
import ./workshop

pub view Scoreboard() {
  <nav aria-label="Innings">
    for inning, medal in scores.medals key inning {
      <button
        class="plain"
        aria-label="Inning {inning + 1}, {medal.words}"
        aria-current={if inning == session.inning and not workshop.is_open { "step" }}
        on.click={usher.go_to_inning(inning)}
      >
        <span class="inning">"{inning + 1}"</span>
        <span class="medal medal-{medal.name}">{medal.mark}</span>
      </button>
    }
  </nav>
}

// The medal that a made puzzle has won, if any.
pub view Award(layout: Layout) {
  medal = scores.made_card.medal(umpire.verdict_on(layout) else return)

  if medal != :unplayed {
    <span class="award medal-{medal.name}" role="img" aria-label={medal.words}>{medal.mark}</span>
  }
}
