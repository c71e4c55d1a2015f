// Catch It in the Tuba. This file lays out the page.
import ./caption { Caption }
import ./dugout { Briefing, Commands }
import ./keys
import ./lineup { Lineup }
import ./masthead { Masthead }
import ./scoreboard { Scoreboard }
import ./stage { Stage }

view Page() {
  <main class="dark" on.keydown={keys.press(event)}>
    <div class="before">
      <Masthead/>
      <Scoreboard/>
      <Briefing/>
    </div>
    <div class="ballpark">
      <Stage/>
      <Caption/>
    </div>
    <div class="after"><Commands/><Lineup/></div>
  </main>
}
