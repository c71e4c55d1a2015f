// The page's address names what's on show, so a reload comes back to it, and a link can hold a
// puzzle. It's all in the fragment, which no server is sent.
import browser
import router
import ./challenge { Made }
import ./commentary { no_worker_words }
import ./design { Design }
import ./packing { pack, unpack }
import ./session
import ./shelf
import ./umpire
import ./usher
import ./workshop

// Why a link didn't start its puzzle.
pub var notice: Text? = none
pub live is_thinking = open.running

// How many times the address has been changed from outside, as by pasting a link.
pub var arrivals = 0

live on_show: Href = if workshop.draft is some(draft) {
  // A reload can't come back to a puzzle that isn't kept.
  if shelf.ids.has(draft.id) { "/#edit={draft.id}" } else { "/" }
} else if session.challenge is :made(made) {
  path_to(made)
} else {
  "/"
}

pub fn link_to(made: Made) -> Text { "{window.origin}{path_to(made)}" }

fn path_to(made: Made) -> Href { "/#puzzle={pack(made.design())}" }

pub fn dismiss() { @notice = none }

task follow {
  restart on router.fragment()

  if router.arrival != :replaced { open(router.fragment()) }
}

task update {
  run while not open.running
  restart on @on_show

  if @on_show != "/" or not router.fragment().is_empty() { router.replace(@on_show) }
}

action open(fragment: Text) {
  restart if running

  dismiss()
  @arrivals += 1
  to_edit = fragment.strip_prefix("edit=")
  if to_edit is some(id) and shelf.find(id) is some(design) { return usher.edit_puzzle(id, design) }

  workshop.close()
  session.return_to_innings()
  if fragment.is_empty() { return }
  if to_edit is some(id) {
    @notice = if shelf.ids.has(id) {
      "That address is for editing a saved puzzle that can't be read."
    } else {
      "That address is for editing a puzzle that isn't kept in this browser. "
        + "In the editor, Share gives a link that anyone can play."
    }

    return
  }

  design = unpack(fragment.strip_prefix("puzzle=") else "") catch damage {
    @notice = match damage {
      :unreadable => "That link can't be read. It may have been cut short."
      :breaks(fault) => "That link's puzzle breaks a rule. {fault.words}"
    }

    return
  }

  await start(design)
}

fn start(design: Design) {
  before = (session.inning, session.game.commands)
  verdict = await umpire.judge(design.layout) else {
    @notice = no_worker_words
    return
  }

  made = Made.of(shelf.id_for(design), design.title, verdict) else {
    @notice = "That link's puzzle has no catch in four commands or fewer, so it can't be played."
    return
  }

  shelf.add_if_missing(made.id, made.design())
  if workshop.is_open or (session.inning, session.game.commands) != before {
    @notice = "That link's puzzle is waiting in My puzzles."
  } else {
    usher.play_puzzle(made)
  }
}
