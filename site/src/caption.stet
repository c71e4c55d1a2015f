// The strip under the field, which says what's happening and what to do next.
import ./commentary { describe_march, describe_selection }
import ./session

pub view Caption() {
  <div class="caption">
    <p role="status">
      match session.outcome {
        :caught => "Caught in the tuba!"
        :dropped => "The ball got away."
        :in_play => <PlayByPlay/>
      }
    </p>
    if session.preview is not none and session.glance is none {
      <button class="primary" on.click={session.confirm()}>"March!"</button>
    }
  </div>
}

view PlayByPlay() {
  game = session.game

  if session.preview is some(forecast) {
    {describe_march(forecast, game.tuba)}
    if forecast.after.squares[game.tuba] == game.mark { " " <strong>"That's a catch!"</strong> }
  } else if session.selected is some(musician) {
    {describe_selection(game, musician)}
  } else if session.report is some(forecast) {
    {describe_march(forecast, game.tuba)}
  } else {
    <strong>"Bring the tuba to the gold ring."</strong>
    " Each arrow points from a musician to her guide. Pick one to move her."
  }
}
