// Lays the scenes down the poster, and moves the playhead among them.
//
// A playhead counts scenes, so 3.25 is a quarter of the way through scene 3.
import ./cast { Frame }
import ./show { Scene }

// Distances are counted in ticks, which are finer than any screen's pixels.
const ticks_per_length = 100

// Returns how much scrolling a scene takes, in hundredths of the window's height.
pub fn length(scene: Scene) -> Size {
  match scene.move {
    // A price that's half in the ring would be neither counted nor uncounted. So an entrance takes
    // no room, and plays through as the playhead crosses it.
    :enter => 0
    :overture => 60
    :call => 45
    :mount => 18 + 7 * scene.before.waiting_shillings
    :climb => 18 + 4 * (scene.after.tower - scene.before.tower).abs()
    :tumble => if scene.is_finale() { 120 } else { 70 }
    :pose => 14
    :tremble | :remember => 100
    :ladder => 220
    :grand_tumble => 190
    :ovation => 110
  }
}

// Returns the scene that's so many ticks down the poster, and how many ticks into it that is.
fn locate(scenes: [Scene], ticks: Size) -> (Int, Int)? {
  // Scrolling can never stop in the middle of an entrance.
  claim if result is some((at, _)) { 0 <= at < scenes.size and scenes[at].move != :enter }

  var left = ticks
  for at, scene in scenes {
    span = length(scene) * ticks_per_length
    if left < span { return (at, left) }
    left -= span
  }

  none
}

// Returns where the playhead belongs when this fraction of the scenes' length has been scrolled.
pub fn playhead_at(scenes: [Scene], fraction: F64) -> F64 {
  whole = scenes.sum(scene => Int(length(scene))) * ticks_per_length
  ticks = (fraction * F64(whole)).to_int_clamped(0, whole)
  (at, into) = locate(scenes, ticks) else return F64(scenes.size)
  F64(at) + F64(into) / F64(length(scenes[at]) * ticks_per_length)
}

pub fn frame_at(scenes: [Scene], playhead: F64) -> Frame {
  at = playhead.floor().to_int_clamped(0, scenes.size - 1)
  Frame { scene: scenes[at], progress: (playhead - F64(at)).clamp(0.0, 1.0) }
}

// Moves the playhead toward its target. It goes slowly enough to watch when it's close behind, and
// hurries when it has a long way to go.
pub fn glide(playhead: F64, target: F64, seconds: F64) -> F64 {
  gap = (target - playhead).abs()
  scenes_a_second = min(0.02 + 9.0 * gap, 1.2 * max(1.0, gap * gap))
  step = scenes_a_second * seconds
  if step >= gap { target } else { playhead + step.copysign(target - playhead) }
}
