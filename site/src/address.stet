// The page's address names what's on show, so a reload comes back to it, and a link can hold a
// puzzle. It's all in the fragment, which no server is sent.
import browser
import router
import ./challenge { Made }
import ./design { Design }
import ./march { Command }
import ./notice { Notice }
import ./packing { pack, unpack }
import ./session
import ./shelf
import ./umpire
import ./usher
import ./workshop

// Where an address leads. One that leads nowhere gets the innings, and a notice that says why.
type Destination = innings | editor(id: Text, design: Design) | link(Design) | nowhere(Notice)

// A player has moved on if any of this changes.
data Whereabouts { is_editing: Bool, inning: Size?, commands: List<Command> }

pub var notice: Notice? = none
pub live is_thinking = open.running

// How many times the address has been changed from outside, as by pasting a link.
pub var arrivals = 0

live on_show: Href = if workshop.draft is some(draft) {
  // A reload can't come back to a puzzle that isn't kept.
  if shelf.ids.has(draft.id) { "/#edit={draft.id}" } else { "/" }
} else if session.challenge is :made(made) {
  path_to(made)
} else {
  "/"
}

pub fn link_to(made: Made) -> Text { "{window.origin}{path_to(made)}" }

fn path_to(made: Made) -> Href { "/#puzzle={pack(made.design())}" }

pub fn dismiss() { @notice = none }

task follow {
  restart on router.fragment()

  if router.arrival != :replaced { open(router.fragment()) }
}

task update {
  run while not open.running
  restart on @on_show

  if @on_show != "/" or not router.fragment().is_empty() { router.replace(@on_show) }
}

fn destination_of(fragment: Str) -> Destination {
  if fragment.is_empty() { return :innings }
  if fragment.strip_prefix("edit=") is some(id) {
    if shelf.find(id) is some(design) { return :editor(id, design) }
    return :nowhere(if shelf.ids.has(id) { :kept_but_damaged } else { :not_kept })
  }

  packed = fragment.strip_prefix("puzzle=") else return :nowhere(:bad_link(:unreadable))
  design = unpack(packed) catch damage { return :nowhere(:bad_link(damage)) }
  :link(design)
}

action open(fragment: Text) {
  restart if running

  dismiss()
  @arrivals += 1
  match destination_of(fragment) {
    :innings => usher.return_to_innings()
    :editor(id, design) => usher.edit_puzzle(id, design)
    :link(design) => {
      usher.return_to_innings()
      await start(design)
    }
    :nowhere(reason) => {
      usher.return_to_innings()
      @notice = reason
    }
  }
}

// The page goes on while a link's par is worked out, and a player who moves on isn't pulled back.
fn start(design: Design) {
  before = whereabouts()
  verdict = await umpire.judge(design.layout) else {
    @notice = :no_worker
    return
  }

  made = Made.of(shelf.id_for(design), design.title, verdict) else {
    @notice = :no_par
    return
  }

  shelf.add_if_missing(made.id, made.design())
  has_moved_on = whereabouts() != before
  if has_moved_on { @notice = :waiting } else { usher.play_puzzle(made) }
}

fn whereabouts() -> Whereabouts {
  Whereabouts {
    is_editing: workshop.is_open,
    inning: session.inning,
    commands: session.game.commands,
  }
}
