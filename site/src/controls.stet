// The layer of the picture that takes presses: the musicians, and the squares they can march to.
import ./aiming
import ./commentary { describe_command }
import ./forecast { Forecast }
import ./march { Command }
import ./play { Grip }
import ./point { Point, field_height, field_width, middle_of, square_size }
import ./roster { instrument_of, name_of }
import ./session

pub view Controls() {
  <rect
    class="ground"
    role="presentation"
    width={field_width}
    height={field_height}
    on.click={session.deselect()}
  />
  for musician in 0..session.game.band.size() { <Handle musician={musician}/> }
  for choice in session.choices key describe_command(choice.command) { <Target choice={choice}/> }
}

// A press selects a musician, and a drag from there gives her a command.
view Handle(musician: Size) {
  fn take_hold(event: PointerEvent) {
    if event.button != 0 { return }
    session.take_hold(musician, Grip { pointer: event.id, x: event.client_x, y: event.client_y })
  }

  fn is_held_by(event: PointerEvent) -> Bool {
    session.grip?.pointer == event.id and session.selected == musician
  }

  // The handle is one square in size, so it's the measure of the drag.
  fn drag(event: PointerEvent) {
    start = session.grip else return
    if not is_held_by(event) { return }
    across = (event.client_x - start.x) / event.width
    downward = (event.client_y - start.y) / event.height
    session.glance_at(aiming.pulled(session.offered, across, downward))
  }

  fn let_go(event: PointerEvent, is_canceled: Bool) {
    if not is_held_by(event) { return }
    session.let_go()
    if is_canceled { session.glance_at(none) } else { session.confirm() }
  }

  square = session.game.band.squares.get(musician) else return
  at = middle_of(square)

  <g transform="translate({at.x - 50.0} {at.y - 50.0})">
    // allow(a11y): the keyboard picks a musician by her number, in keys.stet.
    <rect
      class="handle"
      role="button"
      aria-label="{name_of(musician)}, {instrument_of(musician, session.game.tuba).title}"
      aria-pressed={session.selected == musician}
      width="100"
      height="100"
      on.pointerdown={take_hold(event)}
      on.pointermove={drag(event)}
      on.pointerup={let_go(event, false)}
      on.pointercancel={let_go(event, true)}
      // A screen reader can click without any pointer.
      on.click={if event.click_count == 0 { session.select(musician) }}
    />
    <rect class="outline" x="2" y="2" width="96" height="96" rx="16"/>
  </g>
}

// A mouse previews a command by hovering. A finger can't, so its first tap only previews.
view Target(choice: Forecast) {
  (band, command) = (choice.before, choice.command)
  at = destination(middle_of(band.squares[command.musician]), command)

  // On a bandmate's square it keeps to a corner by her feet, clear of her face and her number.
  is_shared = band.squares.any(other => middle_of(other) == at)
  place = if is_shared { at.plus(-36.0, 34.0) } else { at }

  // allow(a11y): the keyboard aims with the arrows, in keys.stet.
  <g
    class="target"
    class.faint={session.previewed is not none and session.previewed != command}
    role="button"
    aria-label={describe_command(command)}
    transform="translate({place.x} {place.y})"
    // A pointerenter won't do, since it also comes when a dot appears under a mouse that's at rest.
    on.pointermove={if not event.touch { session.glance_at(choice.command) }}
    on.pointerleave={if session.glance == choice.command { session.glance_at(none) }}
    on.click={
      if session.previewed == choice.command {
        session.confirm()
      } else {
        session.aim_at(choice.command)
      }
    }
  >
    if is_shared {
      <rect x="-22" y="-26" width="44" height="52"/>
    } else if not (0.0 < at.x < field_width and 0.0 < at.y < field_height) {
      <circle class="wall" r="26"/>
    } else {
      <rect x="-50" y="-50" width="100" height="100"/>
    }
    if choice.blocks(command.musician) {
      <path class="bump" d="M0-17l17 17-17 17-17-17z"/>
    } else if session.previewed != command {
      <circle class="dot" r="11"/>
    }
  </g>
}

// A command that runs into the wall aims at the wall itself, since there's no square beyond it.
fn destination(from: Point, command: Command) -> Point {
  reach = F64(command.steps) * square_size
  to = from.plus(F64(command.direction.across) * reach, F64(command.direction.downward) * reach)
  Point { x: to.x.clamp(-24.0, field_width + 24.0), y: to.y.clamp(-24.0, field_height + 24.0) }
}
