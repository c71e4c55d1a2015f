// A line score, with a button for each inning.
import ./scores
import ./session

pub view Scoreboard() {
  <nav aria-label="Innings">
    for inning, medal in scores.medals key inning {
      <button
        class="plain"
        aria-label="Inning {inning + 1}, {medal.words}"
        aria-current={if inning == session.inning { "step" }}
        on.click={session.go_to(inning)}
      >
        <span class="inning">"{inning + 1}"</span>
        <span class="medal medal-{medal.name}">{medal.mark}</span>
      </button>
    }
  </nav>
}
