// What the page says when an address doesn't open what it names.
import ./commentary { no_worker_words }
import ./packing { Damage }

pub type Notice = not_kept | kept_but_damaged | bad_link(Damage) | no_worker | no_par | waiting

pub fn Notice.words(self) -> Text {
  match self {
    :not_kept => "That address is for editing a puzzle that isn't kept in this browser. "
      + "In the editor, Share gives a link that anyone can play."
    :kept_but_damaged => "That address is for editing a saved puzzle that can't be read."
    :bad_link(:unreadable) => "That link can't be read. It may have been cut short."
    :bad_link(:breaks(fault)) => "That link's puzzle breaks a rule. {fault.words}"
    :no_worker => no_worker_words
    :no_par => "That link's puzzle has no catch in four commands or fewer, so it can't be played."
    :waiting => "That link's puzzle is waiting in My puzzles."
  }
}
