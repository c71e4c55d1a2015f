// The arrow from a musician to her guide.
import ./point { Point }

pub type Tone = plain | tuba | planned

// It bows to one side, so that it shows between neighbors and doesn't run under those in line.
const bow = 30.0

pub view Arrow(from: Point, to: Point, tone: Tone) {
  heading = from.heading(to)
  side = Point { x: heading.y * bow, y: -heading.x * bow }
  (start, end) = (from.plus(0.0, 14.0), to.plus(0.0, 14.0))
  crest = start.toward(end, 0.5).plus(side.x, side.y)
  control = crest.plus(side.x, side.y)

  <g class="arrow tone-{tone.name}">
    <path class="shaft" d="M{start.x} {start.y}Q{control.x} {control.y} {end.x} {end.y}"/>
    <path
      class="head"
      d="M14 0l-25-12 6 12-6 12z"
      transform="matrix({heading.x} {heading.y} {-heading.y} {heading.x} {crest.x} {crest.y})"
    />
  </g>
}
