// The ways in to the player's own puzzles.
import icons { Icon }
import widgets/dialog { ConfirmDialog }
import ./library { Library }
import ./usher

pub view Lobby() {
  var shows_library = false

  <div class="lobby">
    <button class="panel small" on.click={usher.make_puzzle()}>
      <Icon name={icons.plus}/>
      "Make a puzzle"
    </button>
    <button class="panel small" on.click={@shows_library = true}>
      <Icon name={icons.library}/>
      "My puzzles"
    </button>
    if @shows_library { <Library on.close={@shows_library = false}/> }
    <ConfirmDialog/>
  </div>
}
