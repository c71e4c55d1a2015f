// Catch It in the Tuba. This file lays out the page.
import widgets/dialog
import ./address
import ./caption { Caption }
import ./dugout { Briefing, Commands }
import ./editor_keys
import ./keys
import ./lineup { Lineup }
import ./lobby { Lobby }
import ./masthead { Masthead }
import ./music
import ./play { Play }
import ./save_warning { SaveWarning }
import ./scoreboard { Scoreboard }
import ./scorecard { InningCard, MadeCard }
import ./scores
import ./share { LinkNotice }
import ./shelf
import ./stage { Stage }
import ./workbench { Advice, Heading, Toolbox }
import ./workshop
import ./worksite { Worksite }

// A score is only recorded for the puzzle in which a command has just been given.
claim before scores.record(scored) {
  any Play.confirm(played) returned some(_) { identical(played, scored) }
}

// Deleting a puzzle asks first.
claim before shelf.remove(_) { dialog.confirm returned true }

// There's no other way to score, and all else that's saved is made puzzles and the choice of sound.
claim never uses InningCard.score except [scores.record]
claim never uses MadeCard.score except [scores.record]

claim never uses Storage.set except [
  scores.record,
  shelf.add_or_replace,
  shelf.remove,
  music.toggle,
]

view Page() {
  <main class="dark" on.keydown={press(event)}>
    <div class="before">
      <Masthead/>
      <LinkNotice/>
      <Scoreboard/>
      // My puzzles closes when a link arrives, so that it doesn't hide it.
      <Lobby key={address.arrivals}/>
      if workshop.draft is some(draft) {
        <Heading key={draft.id} design={draft.design}/>
      } else {
        <Briefing/>
      }
    </div>
    <div class="ballpark">
      if workshop.draft is some(draft) {
        <Worksite layout={draft.design.layout}/>
        <Advice draft={draft}/>
      } else {
        <Stage/>
        <Caption/>
      }
    </div>
    <div class="after">
      if workshop.draft is some(draft) {
        <Toolbox draft={draft}/>
      } else {
        <Commands/>
        <Lineup/>
      }
    </div>
    <SaveWarning/>
  </main>
}

fn press(event: KeyEvent) {
  match workshop.draft {
    some(draft) => editor_keys.press(event, draft.design.layout)
    none => keys.press(event)
  }
}
