// Giving out a link, and what the page says about one that it's given.
import icons { Icon }
import widgets/dialog { Dialog }
import ./address
import ./challenge { Made }

// It's disabled while there's no puzzle with a par.
pub view ShareButton(made: Made?, children: view(), ...button) {
  var shared: Made? = none

  <button disabled={made is none} on.click={@shared = made} ...>children()</button>
  if @shared is some(puzzle) {
    <Link name={puzzle.design().name()} link={address.link_to(puzzle)} on.close={@shared = none}/>
  }
}

view Link(name: Str, link: Str, on.close) {
  var outcome = ""

  action copy_link() {
    skip if running

    @outcome = if await Clipboard.write(link) {
      "Copied."
    } else {
      "This browser wouldn't copy it. Select the link, and copy it yourself."
    }
  }

  <Dialog aria-label="Share a puzzle" on.close={on.close()}>
    <div class="share">
      <h2>"Share “{name}”"</h2>
      <p>"The link holds the whole puzzle, as it is now."</p>
      <input aria-label="Link" readonly value={link}/>
      <footer>
        <p role="status">{@outcome}</p>
        <button on.click={on.close()}>"Close"</button>
        <button class="primary" autofocus on.click={copy_link()}>"Copy link"</button>
      </footer>
    </div>
  </Dialog>
}

pub view LinkNotice() {
  if address.is_thinking {
    <div class="notice" role="status"><p>"Thinking about that link's puzzle…"</p></div>
  } else if address.notice is some(notice) {
    <div class="notice">
      <p role="alert">{notice.words()}</p>
      <button class="ghost icon small" aria-label="Dismiss" on.click={address.dismiss()}>
        <Icon name={icons.x}/>
      </button>
    </div>
  }
}
