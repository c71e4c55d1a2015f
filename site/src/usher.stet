// Takes the player between the innings, the editor and made puzzles.
import widgets/dialog
import ./challenge { Made }
import ./design { Design }
import ./session
import ./shelf
import ./workshop

pub fn go_to_inning(inning: Size) {
  workshop.close()
  session.go_to(inning)
}

pub fn return_to_innings() {
  workshop.close()
  session.return_to_innings()
}

pub fn make_puzzle() {
  layout = workshop.draft?.design.layout else session.challenge.layout()
  open_editor(shelf.new_id(), Design { title: "", layout })
}

// Edits the puzzle that's kept under this id. If there's none, `design` is kept there first.
pub fn edit_puzzle(id: Str, design: Design) {
  shelf.add_if_missing(id, design)
  open_editor(id, shelf.find(id) else design)
}

fn open_editor(id: Str, design: Design) {
  // The editor closes onto the innings, and never onto an older layout of its own puzzle.
  session.return_to_innings()
  workshop.open(id, design)
}

pub fn play_puzzle(made: Made) {
  workshop.close()
  session.begin(:made(made))

  // `focus.to_field` acts at once, when the field may still be the editor's, or be behind My
  // puzzles. This waits until the game is drawn.
  Window.focus("field")
}

pub action delete_puzzle(id: Text, name: Text) {
  skip if running

  detail = "This can't be undone."
  if not await dialog.confirm(
    "Delete “{name}”?",
    detail: detail,
    accept: "Delete",
    is_destructive: true,
  ) {
    return
  }

  shelf.remove(id)
  if workshop.draft?.id == id { workshop.close() }
  if session.challenge is :made(made) and made.id == id { session.return_to_innings() }
}
