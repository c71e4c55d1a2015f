// Drawings of the fences and the mascots.
import ./field { Field }
import ./grid { Direction, Square }
import ./point { middle_of }

pub view Obstacles(field: Field) {
  <g aria-hidden="true">
    for i, square in field.fences key i {
      at = middle_of(square)
      <rect class="dirt" x={at.x - 50.0} y={at.y - 50.0} width="100" height="100"/>
    }
    for i, square in field.fences key i { <Fence field={field} square={square}/> }
    for i, square in field.mascots key i {
      at = middle_of(square)
      <g class="mascot" transform="translate({at.x} {at.y})">
        <ellipse class="shadow" cy="39" rx="38" ry="9"/>
        <g class="dancing" style.animation-delay="{i * -700}ms">
          match (i + field.fences.size) % 3 {
            0 => <Monster/>
            1 => <HotDog/>
            else => <Chicken/>
          }
        </g>
      </g>
    }
  </g>
}

fn joins(field: Field, square: Square, direction: Direction) -> Bool {
  square.next(direction) is some(neighbor) and field.fences.has(neighbor)
}

view Fence(field: Field, square: Square) {
  at = middle_of(square)

  <g class="fence" transform="translate({at.x} {at.y})">
    if joins(field, square, :left) or joins(field, square, :right) {
      <path class="rail" d="M-50-10h100v8h-100zM-50 12h100v8h-100z"/>
      for picket in 0..5 { <Picket x={picket * 20 - 40} y={4}/> }
    } else {
      // One that runs up the field zigzags, since it would be too thin if seen from its end.
      lean = if square.row % 2 == 0 { 12 } else { -12 }
      first = if joins(field, square, :up) { 0 } else { 2 }
      for picket in first..5 {
        <Picket x={picket * lean - 2 * lean} y={picket * 20 - 62}/>
      }
    }
  </g>
}

view Picket(x: Int, y: Int) {
  <path class="picket" d="M{x - 7} {y + 24}v-44l7-10 7 10v44z"/>
}

view Monster() {
  <path fill="#f59f2b" d="M-26 40q0-12 20-10v10zM26 40q0-12-20-10v10z"/>
  <path fill="#8f5be0" d="M-36 18q-4-58 36-60 40 2 36 60 0 16-36 16t-36-16z"/>
  <ellipse fill="#c9a9fb" cy="17" rx="20" ry="14"/>
  <path fill="#3fc6e8" d="M28 0v-20h6v-18q4-6 8 0v18h6v20z"/>
  <path fill="#f59f2b" d="M-20-37q2-19 20-19t20 19h10v5h-50z"/>
  <path fill="#2b1450" d="M-15-6h30q-3 13-15 13t-15-13z"/>
  <Eyes y={-19}/>
}

view HotDog() {
  <path fill="#fffaf0" d="M-24 41q0-11 18-9v9zM24 41q0-11-18-9v9z"/>
  <rect fill="#f0bd72" x="-35" y="-30" width="70" height="62" rx="24"/>
  <rect fill="#cf5a3a" x="-19" y="-56" width="38" height="91" rx="19"/>
  <path class="mustard" d="M-8-4q24 4 8 10t0 10 0 10"/>
  <path fill="#4a160c" d="M-9-21h18q-2 9-9 9t-9-9z"/>
  <Eyes y={-34}/>
}

view Chicken() {
  <path fill="#f58a2b" d="M-24 41q0-11 18-11v11zM24 41q0-11-18-11v11z"/>
  <path fill="#e5484d" d="M-13-38q-8-18 5-15 7-13 14 0 15-3 7 15z"/>
  <path fill="#62c5f0" d="M-26-4q-24-10-19 6t19 16zM26-4q24-10 19 6t-19 16z"/>
  <path fill="#8bdcff" d="M-32 12q2-54 32-54t32 54q0 22-32 22t-32-22z"/>
  <ellipse fill="#e6f8ff" cy="18" rx="18" ry="12"/>
  <path fill="#f58a2b" d="M-12-8l12-7 12 7-12 12z"/>
  <Eyes y={-22}/>
}

view Eyes(y: Int) {
  for side in [-1, 1] {
    <circle fill="#fff" cx={side * 10} cy={y} r="9"/>
    <circle class="pupil" cx={side * 8} cy={y + 1} r="3"/>
  }
}
