// The band as a whole: the musicians, and the arrows to their guides.
import ./arrow { Arrow }
import ./figure { Figure }
import ./forecast { Forecast }
import ./pose { Pose }
import ./roster { instrument_of, uniform_number }

pub view Formation(poses: [Pose], tuba: Size, preview: Forecast?) {
  <g class="links" aria-hidden="true">
    for pose in poses {
      guide_at = pose.guide_at else continue
      <g id="link-{uniform_number(pose.musician)}">
        <Arrow
          from={pose.at}
          to={guide_at}
          tone={if pose.musician == tuba { :tuba } else { :plain }}
        />
      </g>
    }
  </g>

  // Those further down the field stand in front.
  <g aria-hidden="true">
    for pose in poses.sorted_by(pose => pose.at.y.to_int_clamped(-1000, 1000)) {
      is_leaving = preview is some(forecast) and forecast.steps_of(pose.musician) > 0
      <Figure pose={pose} instrument={instrument_of(pose.musician, tuba)} is_faded={is_leaving}/>
    }
  </g>
}
