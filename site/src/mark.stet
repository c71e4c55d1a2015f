// The gold ring, on the square where the ball will land.
import ./grid { Square }
import ./point { middle_of }

// The ball's shadow grows as `fallen` goes from 0 to 1.
pub view Mark(square: Square, fallen: F64 = 0.0) {
  at = middle_of(square)

  <g id="mark" transform="translate({at.x} {at.y})" aria-hidden="true">
    <circle class="ripple" r="40"/>
    <circle class="ring" r="40"/>
    <path class="cross" d="M-48 0h18M30 0h18M0-48v18M0 30v18"/>
    <circle class="shadow" r={12.0 + 20.0 * fallen}/>
  </g>
}
