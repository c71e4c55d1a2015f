// The drawing of one musician.
import ./point { Point }
import ./pose { Pose }
import ./roster { Instrument, uniform_number }

pub view Figure(pose: Pose, instrument: Instrument, is_faded: Bool) {
  // Everyone keeps an eye on her guide.
  gaze = pose.at.heading(pose.guide_at else pose.at)

  <g
    id="figure-{uniform_number(pose.musician)}"
    class="figure plays-{instrument.name}"
    class.faded={is_faded}
    transform="translate({pose.at.x} {pose.at.y})"
  >
    <ellipse class="shadow" cy="40" rx="28" ry="7"/>
    <g transform="translate(0 {pose.lift * -12.0})">
      <path class="trousers" d="M-14 24h12v13h-12zM2 24h12v13h-12z"/>
      <path class="black" d="M-17 41q0-6 15-5v5zM17 41q0-6-15-5v5z"/>
      if instrument == :tuba { <Bell/> }
      <path class="jacket" d="M-22 2q0-9 10-9h24q10 0 10 9l-2 25h-40z"/>
      <path class="brass" d="M-25 0q1-9 13-7l-1 5zM25 0q-1-9-13-7l1 5z"/>
      <text class="uniform" y="23">"{uniform_number(pose.musician)}"</text>
      <Head complexion={pose.musician % 4} gaze={gaze}/>
      if instrument != :tuba { <Hat/> }
      <Held instrument={instrument}/>
    </g>
    if pose.is_blocked { <Ouch/> }
  </g>
}

view Head(complexion: Int, gaze: Point) {
  <circle class="skin-{complexion}" cy="-17" r="15"/>
  for i, side in [-6.0, 6.0] key i {
    <circle class="eye" cx={side} cy="-16" r="4.6"/>
    <circle class="pupil" cx={side + gaze.x * 2.2} cy={gaze.y * 2.2 - 16.0} r="2.4"/>
  }
  <path class="smile" d="M-4-8q4 3 8 0"/>
}

view Ouch() {
  <g class="ouch" transform="translate(-30 -42)">
    <path d="M0-24l6 11 13-5-3 13 10 8-13 5 1 14-13-7-11 8-1-14-14-4 10-9-3-13 12 4z"/>
    <text y="10">"!"</text>
  </g>
}

view Hat() {
  <path class="plume" d="M0-42q-9-9 0-19 9 10 0 19z"/>
  <path class="hat" d="M-13-25l-3-19h32l-3 19z"/>
  <path class="black" d="M-16-26h32v3h-32z"/>
  <circle class="badge-pin" cy="-35" r="3.5"/>
}

// The tuba's bell opens to the sky, just over his head.
view Bell() {
  <path class="brass" d="M18 6q18-22-2-32-14-6-42-22h72q-14 10-12 26t-4 34z"/>
  <ellipse class="brass" cx="10" cy="-49" rx="38" ry="13"/>
  <ellipse class="throat" cx="10" cy="-49" rx="28" ry="7.5"/>
}

view Held(instrument: Instrument) {
  match instrument {
    :mace => {
      <path class="silver" d="M27 36l5-62h4l-5 62z"/>
      <circle class="brass" cx="34" cy="-30" r="7"/>
    }
    :tuba => <path class="brass" d="M-24-4q-14 14-6 28t34 11 28-25l-8-2q0 19-21 20t-26-8 4-19z"/>
    :trumpet => <path class="brass" d="M12-11h20l12-8v21l-12-8h-3v7h-11v-7h-6z"/>
    :snare => {
      <path class="trousers" d="M20 14h27v15q-13 7-27 0z"/>
      <ellipse class="silver" cx="33.5" cy="14" rx="13.5" ry="5"/>
      <path class="stick" d="M23-1l9 13M44-2l-8 14"/>
    }
    :trombone => <path class="brass" d="M12-9h35v12h-29v-4h25v-4h-31zM15-20h11l11-7v17l-11-6h-11z"/>
    :cymbals => {
      <ellipse class="brass" cx="-30" cy="10" rx="6" ry="16"/>
      <ellipse class="brass" cx="30" cy="10" rx="6" ry="16"/>
    }
    :sax => <path
      class="brass"
      d="M12-11l16 3 2 28q3 3 4-1l-1-11 14 5q-5 3-6 10t-10 7-8-10v-24l-11-3z"
    />
    :clarinet => <path class="black" d="M12-9l4-3 21 31 6 3-13 8 1-7z"/>
  }
}
