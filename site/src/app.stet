// Catch It in the Tuba. This file lays out the page.
import ./caption { Caption }
import ./dugout { Briefing, Commands }
import ./keys
import ./lineup { Lineup }
import ./masthead { Masthead }
import ./play { Play }
import ./scoreboard { Scoreboard }
import ./scorecard { Scorecard }
import ./scores
import ./stage { Stage }

// A score is only recorded for the inning in which a command has just been given.
claim before scores.record(scored) {
  any Play.confirm(played) returned some(_) { identical(played, scored) }
}

claim never uses Scorecard.score except [scores.record]

view Page() {
  <main class="dark" on.keydown={keys.press(event)}>
    <div class="before">
      <Masthead/>
      <Scoreboard/>
      <Briefing/>
    </div>
    <div class="ballpark">
      <Stage/>
      <Caption/>
    </div>
    <div class="after"><Commands/><Lineup/></div>
  </main>
}
