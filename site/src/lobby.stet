// The ways in to the player's own puzzles.
import icons { Icon }
import ./usher

pub view Lobby() {
  <div class="lobby">
    <button class="small" on.click={usher.make_puzzle()}>
      <Icon name={icons.plus}/>
      "Make a puzzle"
    </button>
  </div>
}
