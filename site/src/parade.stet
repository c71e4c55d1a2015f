// Plays out a march on the screen. The game has already moved on, so this can be cut short at any
// time.
import ./band { Band }
import ./grid { Direction }
import ./march { Beat }
import ./pose { Stride }

// These are in milliseconds. A beat in which someone is blocked takes longer, so that it's noticed.
const step_time = 250.0
const collision_time = 420.0

pub var stride: Stride? = none

pub live is_marching = @stride is not none

pub action perform(start: Band, beats: List<Beat>, direction: Direction) {
  restart if running

  if Window.matches_media("(prefers-reduced-motion: reduce)") { return }
  var before = copy start
  for beat in beats {
    @stride = Stride { before, beat, direction, progress: 0.0 }
    await play_beat(if beat.halts.is_empty() { step_time } else { collision_time })
    before = beat.band
  }

  @stride = none
}

pub fn cut_short() {
  perform.stop()
  @stride = none
}

fn play_beat(duration: F64) {
  began = await Window.next_frame()
  loop {
    progress = (await Window.next_frame() - began) / duration
    if progress >= 1.0 { return }
    if edit @stride is some(current) { current.progress = progress }
  }
}
