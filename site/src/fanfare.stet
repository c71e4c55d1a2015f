// What goes up over the field once the ball has landed.
import math { tau }
import ./point { Point, field_width }

const confetti_count = 36

pub view Banner(words: Str) {
  <text class="banner" x={field_width / 2.0} y="-132" aria-hidden="true">{words}</text>
}

pub view Confetti(from: Point) {
  <g class="confetti" transform="translate({from.x} {from.y})" aria-hidden="true">
    for piece in 0..confetti_count {
      angle = F64(piece) * tau / F64(confetti_count)
      reach = F64(110 + piece * 67 % 190)
      <g class="piece" style.translate="{angle.cos() * reach}px {angle.sin() * reach - 40.0}px">
        if piece % 4 == 0 {
          <text fill="hsl({piece * 47} 95% 80%)">"♪"</text>
        } else {
          <rect x="-8" y="-5" width="16" height="10" fill="hsl({piece * 47} 95% 70%)"/>
        }
      </g>
    }
  </g>
}
