// The band's playing. Pitches are in semitones above middle C, and times are in seconds.
import browser
import storage
import ./game { Outcome }

// "Take Me Out to the Ball Game" (1908). Each step plays its next note.
const tune: List<Int> = [
  0, 12, 9, 7, 4, 7, 2, 0, 12, 9, 7, 4, 7, 9, 8, 9, 4, 5, 7, 9, 5, 2, 9, 9, 9, 11, 12, 14, 11, 9, 7,
  4, 2,
]

// These are (pitch, length). One is the bugle's "Charge!", and the other a sad trombone.
const charge: List<(Int, F64)> = [(-5, 0.13), (0, 0.13), (4, 0.13), (7, 0.28), (4, 0.13), (7, 0.7)]
const lament: List<(Int, F64)> = [(-10, 0.3), (-11, 0.3), (-12, 0.3), (-13, 0.9)]

// This matches the ball's transition in ball.css.
const fall_time = 0.6

live muted = storage.slot("muted", false)
pub live is_on = not @muted.value

// A browser allows sound only after a click or a key press, so this is made for the first note.
var audio: AudioContext? = none
var place_in_tune = 0

pub fn toggle() { @muted.set(@is_on) }

pub fn play_beat(has_collision: Bool) {
  pitch = tune[@place_in_tune]
  @place_in_tune = (@place_in_tune + 1) % tune.size
  blow(pitch, 0.0, 0.22)
  blow(if @place_in_tune % 2 == 1 { -24 } else { -17 }, 0.0, 0.16)
  if has_collision { blow(pitch - 13, 0.15, 0.2) }
}

pub fn play_landing(outcome: Outcome) {
  match outcome {
    :caught => {
      blow(-24, fall_time, 0.35)
      play_phrase(charge, fall_time + 0.35)
    }
    :dropped => play_phrase(lament, fall_time)
    :in_play => {}
  }
}

fn play_phrase(notes: [(Int, F64)], delay: F64) {
  var start = delay
  for (pitch, length) in notes {
    blow(pitch, start, length)
    start += length
  }
}

// A sawtooth with its highest overtones taken off sounds enough like brass.
fn blow(pitch: Int, delay: F64, length: F64) {
  if not @is_on { return }
  if @audio is none and window.supports("AudioContext") { @audio = AudioContext() }
  context = @audio else return
  start = context.current_time + delay
  frequency = 261.63 * F64(2).pow(F64(pitch) / 12.0)

  lips = OscillatorNode(context, frequency: frequency, type: :sawtooth)
  bell = BiquadFilterNode(context, frequency: frequency * 4.0, type: :lowpass)
  breath = GainNode(context, gain: 0.0)
  breath.gain.set_value_at_time(0.0, start)
  breath.gain.linear_ramp_to_value_at_time(0.1, start + 0.025)
  breath.gain.linear_ramp_to_value_at_time(0.06, start + length * 0.8)
  breath.gain.linear_ramp_to_value_at_time(0.0, start + length)
  lips.connect(bell)
  bell.connect(breath)
  breath.connect(context.destination)
  lips.start(start)
  lips.stop(start + length)
}
