// Takes the player between the innings and the editor.
import page
import ./design { Design }
import ./session
import ./workshop

pub fn go_to_inning(inning: Size) {
  workshop.close()
  session.go_to(inning)
}

pub fn make_puzzle() {
  layout = workshop.draft?.design.layout else session.puzzle.layout()
  session.settle()
  workshop.open(page.uuid(), Design { title: "", layout })
}
