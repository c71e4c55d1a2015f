// The strip under the field, which says what's happening and what to do next.
import ./session

pub view Caption() {
  <div class="caption">
    <p role="status">
      match session.game.outcome() {
        :caught => "Caught in the tuba!"
        :dropped => "The ball got away."
        :in_play => "Pick a musician, and then a square for her to march to."
      }
    </p>
  </div>
}
