// Plays out a march on the screen. The game has already moved on, so this can be cut short at any
// time.
import ./band { Band }
import ./game { Outcome }
import ./grid { Direction }
import ./march { Beat }
import ./music
import ./pose { Stride }

// These are in milliseconds. A beat in which someone is blocked takes longer, so that it's noticed.
const step_time = 250.0
const collision_time = 420.0

pub var stride: Stride? = none

pub live is_marching = @stride is not none

pub action perform(start: Band, beats: List<Beat>, direction: Direction, outcome: Outcome) {
  restart if running

  if not Window.matches_media("(prefers-reduced-motion: reduce)") {
    var before = copy start
    for beat in beats {
      @stride = Stride { before, beat, direction, progress: 0.0 }
      music.play_beat(not beat.halts.is_empty())
      await animate(if beat.halts.is_empty() { step_time } else { collision_time })
      before = beat.band
    }
  }

  @stride = none
  music.play_landing(outcome)
}

pub fn cut_short() {
  perform.stop()
  @stride = none
}

fn animate(duration: F64) {
  began = await Window.next_frame()
  loop {
    progress = (await Window.next_frame() - began) / duration
    if progress >= 1.0 { return }
    if edit @stride is some(current) { current.progress = progress }
  }
}
