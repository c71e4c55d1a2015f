// A game's caption, which says what's happening and what to do next.
import browser
import ./commentary { describe_march, describe_selection, no_worker_words }
import ./scores
import ./session
import ./strip { Strip }

pub view Caption() {
  <Strip>
    match session.outcome {
      :caught => <Praise/>
      :dropped => {
        <strong>"The ball got away."</strong>
        " Undo a command, or take it from the top."
      }
      :in_play => <PlayByPlay/>
    }
    view button() { <NextStep/> }
  </Strip>
}

view NextStep() {
  match session.outcome {
    :caught => {
      next = session.next_inning else return
      <Onward on.click={session.go_to(next)}>"Next inning"</Onward>
    }
    :dropped => <Onward on.click={session.start_over()}>"Try again"</Onward>
    :in_play => {
      // A pointer that left its square to reach this button would take the button with it.
      if session.preview is none or session.glance is not none { return }
      <button class="primary" on.click={session.confirm()}>"March!"</button>
    }
  }
}

// It takes the focus as it appears. With `autofocus`, it would scroll the field away too.
view Onward(children: view(), ...button) {
  <button class="primary" on.mount={element.focus(prevent_scroll: true)} ...>children()</button>
}

view Praise() {
  (used, par) = (session.game.commands.size, session.challenge.par())

  <strong>"Caught in {used.with_noun("command", "commands")}!"</strong>
  if used <= par { " That's par, and a star." } else { " Do it in {par} for a star." }
  if session.inning is not none and session.next_inning is none {
    " That's the ball game: all {scores.catches} caught, with {scores.stars.with_noun("star", "stars")}."
  }
}

view PlayByPlay() {
  game = session.game

  if session.preview is some(forecast) {
    {describe_march(forecast, game.tuba)}
    if forecast.after.squares[game.tuba] == game.mark { " " <strong>"That's a catch!"</strong> }
  } else if session.selected is some(musician) {
    {describe_selection(game, musician)}
  } else if session.is_thinking {
    "The band director is thinking…"
  } else if session.setback is some(setback) {
    match setback {
      :no_way => "The band director can't see a way from here. Try undoing a command."
      :no_worker => "{no_worker_words}"
    }
  } else if session.report is some(forecast) {
    {describe_march(forecast, game.tuba)}
  } else {
    <strong>"Bring the tuba to the gold ring."</strong>
    " Each arrow points from a musician to her guide. Click or drag one to move her."
  }
}
