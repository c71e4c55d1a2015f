// The panel beside the field: this inning's puzzle, and the commands that have been given.
import icons { Icon }
import ./commentary { describe_command }
import ./session

pub view Briefing() {
  <section class="briefing">
    <p class="eyebrow">"Inning {session.inning + 1} · Par {session.puzzle.par()}"</p>
    <h2>{session.puzzle.title}</h2>
    <p class="tip">{session.puzzle.tip}</p>
  </section>
}

pub view Commands() {
  game = session.game

  <section class="commands">
    <h3>"{game.commands_left().with_noun("command", "commands")} left"</h3>
    <ol>
      for slot in 0..game.allowance {
        if game.commands.get(slot) is some(command) {
          <li class="given">{describe_command(command)}</li>
        } else {
          <li aria-label="Not used"></li>
        }
      }
    </ol>
    <div class="buttons">
      <button disabled={not session.can_undo} on.click={session.undo_command()}>
        <Icon name={icons.undo_2}/>
        "Undo"
      </button>
      <button disabled={not session.can_undo} on.click={session.start_over()}>
        <Icon name={icons.rotate_ccw}/>
        "Restart"
      </button>
      <button disabled={game.outcome() != :in_play} on.click={session.ask_for_hint()}>
        <Icon name={icons.lightbulb}/>
        "Hint"
      </button>
    </div>
  </section>
}
