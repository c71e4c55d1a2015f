// The home run, on its way down to the mark.
import ./game { Game, Outcome }
import ./point { Point, field_width, middle_of }

// The ball comes a step along its arc with each command, and then drops straight down.
fn along_arc(mark: Point, fraction: F64) -> Point {
  start_x = if mark.x < field_width / 2.0 { mark.x + 430.0 } else { mark.x - 430.0 }
  Point { x: start_x + (mark.x - start_x) * fraction, y: 105.0 * fraction.pow(2.5) - 214.0 }
}

// How far the ball has come, from 0 to 1.
pub fn fallen(game: Game) -> F64 { fallen_after(game, game.commands.size) }

fn fallen_after(game: Game, commands: Int) -> F64 { F64(commands) / F64(game.allowance) }

pub view Flight(game: Game) {
  mark = middle_of(game.mark)
  arc = List.filled_by(21, i => along_arc(mark, F64(i) / 20.0)).map(at => "{at.x},{at.y}")

  <g aria-hidden="true">
    <polyline class="flight" points="{arc.join(" ")} {mark.x},{mark.y - 50.0}"/>
    for command in game.commands.size + 1..=game.allowance {
      stop = along_arc(mark, fallen_after(game, command))
      <circle class="stop" cx={stop.x} cy={stop.y} r="7"/>
    }
  </g>
}

pub view Ball(game: Game, outcome: Outcome) {
  mark = middle_of(game.mark)
  at = match outcome {
    :in_play => along_arc(mark, fallen(game))
    :caught => mark.plus(10.0, -58.0)
    // It bounces off the hat of anyone else who's standing there.
    :dropped => if game.band.squares.has(game.mark) { mark.plus(-38.0, 28.0) } else { mark }
  }

  <g class="ball ball-{outcome.name}" style.translate="{at.x}px {at.y}px" aria-hidden="true">
    <g class="bounce">
      <g class="spin">
        <circle class="hide" r="22"/>
        <path class="seam" d="M-14-16q12 16 0 32M14-16q-12 16 0 32"/>
      </g>
    </g>
  </g>
}
