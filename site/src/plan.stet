// The chalk marks on the grass that show what a command would do.
import ./arrow { Arrow }
import ./band { Band }
import ./forecast { Forecast }
import ./point { middle_of }
import ./roster { uniform_number }

// Lights the squares of a musician and of everyone who would follow her.
pub view Branch(band: Band, head: Size) {
  for musician, square in band.squares key musician {
    if not band.chain.is_in_branch(musician, head) { continue }
    at = middle_of(square)
    <rect class="lit" x={at.x - 46.0} y={at.y - 46.0} width="92" height="92" rx="14"/>
  }
}

pub view Trails(forecast: Forecast) {
  for musician, square in forecast.before.squares key musician {
    if forecast.steps_of(musician) == 0 { continue }
    (from, to) = (middle_of(square), middle_of(forecast.after.squares[musician]))
    <path class="trail" d="M{from.x} {from.y}L{to.x} {to.y}"/>
  }
}

// Where everyone would end up, and the guides that would change.
pub view Ghosts(forecast: Forecast, tuba: Size) {
  squares = forecast.after.squares

  <g class="ghosts" aria-hidden="true">
    for musician, square in squares key musician {
      guide = forecast.new_guide_of(musician) else continue
      <Arrow from={middle_of(square)} to={middle_of(squares[guide])} tone={:planned}/>
    }
    for musician, square in squares key musician {
      if forecast.steps_of(musician) == 0 and not forecast.blocks(musician) { continue }
      at = middle_of(square)
      <g
        id="ghost-{uniform_number(musician)}"
        class="ghost-mark"
        class.tuba={musician == tuba}
        class.blocked={forecast.blocks(musician)}
        transform="translate({at.x} {at.y})"
      >
        <circle r="27"/>
        <text y="11">"{uniform_number(musician)}"</text>
      </g>
    }
  </g>
}
