// Takes the player between the innings, the editor and made puzzles.
import page
import ./challenge { Made }
import ./design { Design }
import ./session
import ./workshop

pub fn go_to_inning(inning: Size) {
  workshop.close()
  session.go_to(inning)
}

pub fn make_puzzle() {
  layout = workshop.draft?.design.layout else session.challenge.layout()
  edit_puzzle(page.uuid(), Design { title: "", layout })
}

// The editor closes onto the innings, and never onto an older layout of its own puzzle.
pub fn edit_puzzle(id: Str, design: Design) {
  session.return_to_innings()
  workshop.open(id, design)
}

pub fn play_puzzle(made: Made) {
  workshop.close()
  session.begin(:made(made))
  Window.focus("field")
}
