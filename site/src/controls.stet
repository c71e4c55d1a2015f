// The layer of the picture that takes presses: the musicians, and the squares they can march to.
import ./commentary { describe_command }
import ./march { Command }
import ./point { Point, field_height, field_width, middle_of, square_size }
import ./roster { instrument_of, name_of }
import ./session

pub view Controls() {
  <rect class="ground" width={field_width} height={field_height} on.click={session.deselect()}/>
  for musician in 0..session.game.band.size() { <Handle musician={musician}/> }
  for command in session.choices key describe_command(command) { <Target command={command}/> }
}

view Handle(musician: Size) {
  square = session.game.band.squares.get(musician) else return
  at = middle_of(square)

  <rect
    class="handle"
    role="button"
    aria-label="{name_of(musician)}, {instrument_of(musician, session.game.tuba).title}"
    aria-pressed={session.selected == musician}
    x={at.x - 50.0}
    y={at.y - 50.0}
    width="100"
    height="100"
    rx="16"
    on.click={session.select(musician)}
  />
}

view Target(command: Command) {
  band = session.game.band
  square = band.squares.get(command.musician) else return
  at = destination(middle_of(square), command)

  // On a bandmate's square it keeps to her feet, so that she can still be selected.
  is_shared = band.squares.any(other => middle_of(other) == at)

  <g
    class="target"
    role="button"
    aria-label={describe_command(command)}
    transform="translate({at.x} {if is_shared { at.y + 36.0 } else { at.y }})"
    on.click={session.give(command)}
  >
    if is_shared {
      <rect x="-50" y="-24" width="100" height="44"/>
    } else {
      <rect x="-50" y="-50" width="100" height="100"/>
    }
    <circle r="13"/>
  </g>
}

// A command that runs into the wall aims at the wall itself, since there's no square beyond it.
fn destination(from: Point, command: Command) -> Point {
  reach = F64(command.steps) * square_size
  to = from.plus(F64(command.direction.across) * reach, F64(command.direction.downward) * reach)
  Point { x: to.x.clamp(-24.0, field_width + 24.0), y: to.y.clamp(-24.0, field_height + 24.0) }
}
