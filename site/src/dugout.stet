// The panel beside the field: the puzzle, and the commands that have been given.
import icons { Icon }
import ./commentary { describe_command }
import ./innings { puzzles }
import ./session
import ./share { ShareButton }
import ./standing { Standing }
import ./usher

pub view Briefing() {
  <section class="briefing">
    match session.challenge {
      :inning(inning) => {
        puzzle = puzzles[inning]
        <p class="eyebrow">"Inning {inning + 1} · Par {puzzle.par()}"</p>
        <h2>{puzzle.title}</h2>
        <p class="tip">{puzzle.tip}</p>
      }
      :made(made) => {
        <p class="eyebrow">"Made puzzle · " <Standing layout={made.verdict.layout}/></p>
        <h2>{made.design().name()}</h2>
        <div class="buttons">
          <button class="panel" on.click={usher.edit_puzzle(made.id, made.design())}>
            <Icon name={icons.pencil}/>
            "Edit"
          </button>
          <ShareButton class="panel" made={made}><Icon name={icons.share_2}/>"Share"</ShareButton>
        </div>
      }
    }
  </section>
}

pub view Commands() {
  game = session.game

  <section class="commands">
    <h3>"{game.commands_left().with_noun("command", "commands")} left"</h3>
    <ol>
      for slot in 0..game.allowance {
        if game.commands.get(slot) is some(command) {
          <li class="given">{describe_command(command)}</li>
        } else {
          <li aria-label="Not used"></li>
        }
      }
    </ol>
    <div class="buttons">
      <button class="panel" disabled={not session.can_undo} on.click={session.undo_command()}>
        <Icon name={icons.undo_2}/>
        "Undo"
      </button>
      <button class="panel" disabled={not session.can_undo} on.click={session.start_over()}>
        <Icon name={icons.rotate_ccw}/>
        "Restart"
      </button>
      <button class="panel" disabled={game.outcome() != :in_play} on.click={session.ask_for_hint()}>
        <Icon name={icons.lightbulb}/>
        "Hint"
      </button>
    </div>
  </section>
}
