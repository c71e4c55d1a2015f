// The field as the editor shows it, on which every square takes presses.
import ./change { piece_at }
import ./editor_keys
import ./formation { Formation }
import ./grid { Square, column_count, row_count, square_at }
import ./layout { Layout }
import ./mark { Mark }
import ./obstacles { Obstacles }
import ./picture { Picture }
import ./point { middle_of }
import ./pose
import ./roster { mention }
import ./scenery { Scenery }
import ./workshop

pub view Worksite(layout: Layout) {
  <Picture
    aria-label="The field, to edit"
    autofocus
    on.keydown={editor_keys.press_on_field(event, layout)}
  >
    <Scenery is_cheering={false}/>
    <Mark square={layout.mark}/>
    if workshop.anchor is some(from) { <Tether from={from}/> }
    <Obstacles field={layout.band.field}/>
    <Formation poses={pose.standing(layout.band)} tuba={layout.tuba} preview={none}/>
    for row in 0..row_count {
      for column in 0..column_count { <Plot layout={layout} square={Square { column, row }}/> }
    }
    <Cursor/>
  </Picture>
  <p class="whereabouts sr-only" aria-live="polite">{describe(layout, workshop.cursor)}</p>
}

// Lights the square that's held, with a line to where the maker is pointing.
view Tether(from: Square) {
  (start, end) = (middle_of(from), middle_of(workshop.cursor))

  <rect class="held" x={start.x - 46.0} y={start.y - 46.0} width="92" height="92" rx="14"/>
  <path class="tether" d="M{start.x} {start.y}L{end.x} {end.y}"/>
}

view Cursor() {
  at = middle_of(workshop.cursor)

  <g id="cursor" transform="translate({at.x} {at.y})">
    <rect x="-48" y="-48" width="96" height="96" rx="16"/>
  </g>
}

view Plot(layout: Layout, square: Square) {
  fn is_dragging(event: PointerEvent) -> Bool { workshop.drag?.pointer == event.id }

  // The plot is one square in size, so it's the measure of the drag.
  fn under(event: PointerEvent) -> Square? {
    across = try (event.x / event.width).floor().to_int()
    downward = try (event.y / event.height).floor().to_int()
    square_at(square.column + across, square.row + downward)
  }

  at = middle_of(square)

  // allow(a11y): the keyboard moves a cursor over the squares, in editor_keys.stet.
  <rect
    class="plot"
    role="button"
    aria-label={describe(layout, square)}
    x={at.x - 50.0}
    y={at.y - 50.0}
    width="100"
    height="100"
    on.pointerdown={if event.button == 0 { workshop.begin_drag(event.id, square) }}
    on.pointermove={if is_dragging(event) and under(event) is some(to) { workshop.point_at(to) }}
    on.pointerup={if is_dragging(event) { workshop.end_drag(under(event)) }}
    on.pointercancel={if is_dragging(event) { workshop.end_drag(none) }}
    // A screen reader can click without any pointer.
    on.click={if event.click_count == 0 { workshop.press(square) }}
  />
}

fn describe(layout: Layout, square: Square) -> Text {
  contents: Text = match piece_at(layout, square) {
    some(:musician(musician)) => mention(musician, layout.tuba)
      + if square == layout.mark { ", on the ring" } else { "" }
    some(:fence) => "a fence"
    some(:mascot) => "a mascot"
    some(:ring) => "the ring"
    none => "grass"
  }

  "Column {square.column + 1}, row {square.row + 1}: {contents}"
}
