// Catch It in the Tuba. This file lays out the page.
import ./caption { Caption }
import ./dugout { Briefing, Commands }
import ./keys
import ./lineup { Lineup }
import ./masthead { Masthead }
import ./music
import ./play { Play }
import ./scoreboard { Scoreboard }
import ./scorecard { Scorecard }
import ./scores
import ./stage { Stage }

// A score is only recorded for the inning in which a command has just been given.
claim before scores.record(scored) {
  any Play.confirm(played) returned some(_) { identical(played, scored) }
}

// There's no other way to score, and the only other thing that's saved is the choice of sound.
claim never uses Scorecard.score except [scores.record]
claim never uses Storage.set except [scores.record, music.toggle]

view Page() {
  <main class="dark" on.keydown={keys.press(event)}>
    <div class="before">
      <Masthead/>
      <Scoreboard/>
      <Briefing/>
    </div>
    <div class="ballpark">
      <Stage/>
      <Caption/>
    </div>
    <div class="after"><Commands/><Lineup/></div>
  </main>
}
