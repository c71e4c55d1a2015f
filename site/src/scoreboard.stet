// A line score, with a button for each inning.
import ./scores
import ./session
import ./usher
import ./workshop

pub view Scoreboard() {
  <nav aria-label="Innings">
    for inning, medal in scores.medals key inning {
      <button
        class="plain"
        aria-label="Inning {inning + 1}, {medal.words}"
        aria-current={if inning == session.inning and not workshop.is_open { "step" }}
        on.click={usher.go_to_inning(inning)}
      >
        <span class="inning">"{inning + 1}"</span>
        <span class="medal medal-{medal.name}">{medal.mark}</span>
      </button>
    }
  </nav>
}
