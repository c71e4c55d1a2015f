// The parts of the picture that never change: the sky, the stands, the wall and the grass.
import ./grid { column_count, row_count }
import ./point { field_height, field_width, picture_left, picture_top, picture_width, square_size }

const seats_in_row = 39

pub view Scenery(is_cheering: Bool) {
  <g aria-hidden="true">
    <Sky/>
    <Floodlight x={40.0}/>
    <Floodlight x={860.0}/>
    <Stands is_cheering={is_cheering}/>
    <Grass/>
  </g>
}

view Sky() {
  <linearGradient id="dusk" x2="0" y2="1">
    <stop offset="0" stop-color="#222a66"/>
    <stop offset="0.55" stop-color="#7b4a92"/>
    <stop offset="1" stop-color="#f79a68"/>
  </linearGradient>
  <radialGradient id="glare">
    <stop offset="0" stop-color="#fff6d6" stop-opacity="0.7"/>
    <stop offset="1" stop-color="#fff6d6" stop-opacity="0"/>
  </radialGradient>
  <rect x={picture_left} y={picture_top} width={picture_width} height="160" fill="url(#dusk)"/>
  for star in 0..24 {
    <circle class="star" cx={star * 379 % 980 - 40} cy={star * 53 % 61 - 244} r={1 + star % 2}/>
  }
}

view Floodlight(x: F64) {
  <g transform="translate({x} -176)">
    <circle r="78" fill="url(#glare)"/>
    <path class="mast" d="M-3 0h6l3 80h-12zM-31-18h62v34h-62z"/>
    for lamp in 0..8 {
      <circle class="lamp" cx={lamp % 4 * 14 - 21} cy={lamp / 4 * 14 - 8} r="5"/>
    }
  </g>
}

view Stands(is_cheering: Bool) {
  <rect class="stands" x={picture_left} y="-104" width={picture_width} height="62"/>
  for row in 0..3 {
    for seat in 0..seats_in_row {
      // Any uneven sum would do here. It only keeps neighbors from matching.
      look = seat * seat + seat * 3 * row + row * 5 + seat / 3
      <g transform="translate({seat * 26 + row % 2 * 13 - 48} {row * 19 - 100})">
        <g class="fan" class.cheering={is_cheering} style.animation-delay="{seat * 30}ms">
          <rect class="shirt-{look % 5}" x="-10" y="4" width="20" height="22" rx="8"/>
          <circle class="skin-{(look + seat) % 4}" r="7"/>
        </g>
      </g>
    }
  }
}

view Grass() {
  <rect class="wall" x={picture_left} y="-50" width={picture_width} height={field_height + 100.0}/>
  <path class="wall-top" d="M{picture_left} -48h{picture_width}"/>
  for panel in 0..=column_count {
    <path class="seam" d="M{panel * 100} -44V0M{panel * 100} {field_height}v50"/>
  }
  for panel in 0..=row_count {
    <path class="seam" d="M-50 {panel * 100}H0M{field_width} {panel * 100}h50"/>
  }
  <text class="wall-sign" x="150" y="-15">"375"</text>
  <text class="wall-sign" x="450" y="-15">"408"</text>
  <text class="wall-sign" x="750" y="-15">"375"</text>
  <rect class="track" x="-8" y="-8" width={field_width + 16.0} height={field_height + 16.0} rx="8"/>
  for row in 0..row_count {
    for column in 0..column_count {
      <rect
        class="grass-{row % 2 + column % 2}"
        x={F64(column) * square_size}
        y={F64(row) * square_size}
        width={square_size}
        height={square_size}
      />
    }
  }
}
