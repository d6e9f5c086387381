// Lays the scenes down the poster, and moves the playhead among them.
//
// A playhead counts scenes, so 3.25 is a quarter of the way through scene 3.
import ./cast { Frame }
import ./show { Scene }

// Distances are counted in ticks, which are finer than any screen's pixels.
const ticks_per_length = 100

// A playhead can tell every tick apart in a show of this many scenes.
const most_scenes = 10_000

// Returns how much scrolling a scene takes, in hundredths of the window's height.
pub fn length(scene: Scene) -> Size {
  claim result <= 1000 and (result == 0) == (scene.move == :enter)

  match scene.move {
    // A price that's half in the ring would be neither counted nor uncounted. So an entrance takes
    // no room, and plays through as the playhead crosses it.
    :enter => 0
    :overture => 60
    :call => 45
    :mount => 18 + 7 * scene.before.waiting_shillings
    :climb => 18 + 4 * (scene.after.tower - scene.before.tower).abs()
    :tumble => if scene.is_finale() { 120 } else { 70 }
    :pose => 14
    :rule_off | :tremble | :remember => 100
    :ladder => 220
    :grand_tumble => 190
    :ovation => 110
  }
}

// Returns how many ticks these scenes take.
pub spec fn ticks_in(scenes: [Scene]) -> Int {
  scenes.sum(scene => Int(length(scene))) * ticks_per_length
}

// Returns the scene that's so many ticks down the poster, and how many ticks into it that is.
fn locate(scenes: [Scene], ticks: Size) -> (Int, Int)? {
  // Scrolling can never stop in the middle of an entrance.
  claim if result is some((at, _)) { 0 <= at < scenes.size and scenes[at].move != :enter }
  claim match result {
    some((at, into)) =>
      ticks == ticks_in(scenes[..at]) + into and 0 <= into < length(scenes[at]) * ticks_per_length
    none => ticks >= ticks_in(scenes)
  }

  var left = ticks
  for at, scene in scenes {
    span = length(scene) * ticks_per_length
    if left < span { return (at, left) }
    left -= span
  }

  none
}

// Returns how many ticks down the poster this fraction of the scenes' length is.
pub fn ticks_scrolled(scenes: [Scene], fraction: F64) -> Size {
  require scenes.size <= most_scenes
  claim result <= ticks_in(scenes) <= 1_000_000_000
  claim if -1e9 <= fraction <= 0.0 { result == 0 }
  claim if 1.0 <= fraction <= 1e9 { result >= ticks_in(scenes) - 1 }
  claim if 0.0 <= fraction <= 1.0 {
    (F64(result) - fraction * F64(ticks_in(scenes))).abs() <= 1.001
  }

  whole = scenes.sum(scene => Int(length(scene))) * ticks_per_length
  (fraction * F64(whole)).to_int_clamped(0, whole)
}

spec fn is_in_scene(playhead: F64, at: Int) -> Bool { F64(at) <= playhead < F64(at + 1) }

proof fn keeps_order(a: Int, b: Int) {
  require 0 <= a <= most_scenes, 0 <= b <= most_scenes
  claim if a <= b { F64(a) <= F64(b) }
}

// Returns where the playhead belongs when this fraction of the scenes' length has been scrolled.
pub fn playhead_at(scenes: [Scene], fraction: F64) -> F64 {
  require scenes.size <= most_scenes
  claim never panics
  claim 0.0 <= result <= F64(scenes.size)
  claim match locate(scenes, ticks_scrolled(scenes, fraction)) {
    some((at, into)) => is_in_scene(result, at)
      and (result - F64(at) - F64(into) / F64(length(scenes[at]) * ticks_per_length)).abs() <= 1e-9
    none => result == F64(scenes.size)
  }

  (at, into) = locate(scenes, ticks_scrolled(scenes, fraction)) else return F64(scenes.size)
  playhead_in(at, into, length(scenes[at]) * ticks_per_length)
}

fn playhead_in(at: Int, into: Int, span: Int) -> F64 {
  proved require 0 <= at < most_scenes and 0 <= into < span <= 100_000
  claim (result - F64(at) - F64(into) / F64(span)).abs() <= 1e-9

  // Rounding never tips the playhead over into the next scene.
  claim is_in_scene(result, at)

  F64(at) + F64(into) / F64(span)
}

pub fn frame_at(scenes: [Scene], playhead: F64) -> Frame {
  require 1 <= scenes.size <= most_scenes and not playhead.is_nan()
  claim never panics
  claim scenes.has(result.scene)
  claim every at, scene in scenes {
    if is_in_scene(playhead, at) {
      result.scene == scene and (result.progress - (playhead - F64(at))).abs() <= 1e-9
    }
  }

  claim if playhead == F64(scenes.size) { result.scene == scenes[scenes.size - 1] }

  at = playhead.floor().to_int_clamped(0, scenes.size - 1)
  prove every other in 0..scenes.size {
    if is_in_scene(playhead, other) { other == at }
  } by {
    keeps_order(at + 1, other)
    keeps_order(other + 1, at)
    keeps_order(other + 1, scenes.size)
  }

  Frame { scene: scenes[at], progress: (playhead - F64(at)).clamp(0.0, 1.0) }
}

// The frame that's shown is of the scene whose stretch of the poster has been scrolled to.
pub proof fn shows_the_scene_scrolled_to(scenes: [Scene], fraction: F64, at: Size) {
  require at < scenes.size <= most_scenes
  require ticks_in(scenes[..at]) <= ticks_scrolled(scenes, fraction)
  require at == scenes.size - 1 or ticks_scrolled(scenes, fraction) < ticks_in(scenes[..at + 1])
  claim frame_at(scenes, playhead_at(scenes, fraction)).scene == scenes[at]
}

// Moves the playhead toward its target. It goes slowly enough to watch when it's close behind, and
// hurries when it has a long way to go.
pub fn glide(playhead: F64, target: F64, seconds: F64) -> F64 {
  // It never overshoots, and never stalls short of the target.
  claim if 0.0 <= playhead <= most_scenes
      and 0.0 <= target <= most_scenes
      and 0.0 <= seconds <= 1.0 {
    min(playhead, target) <= result <= max(playhead, target)
      and (result == target or (result - playhead).abs() >= 0.02 * seconds - 1e-9)
  }

  gap = (target - playhead).abs()
  scenes_a_second = min(0.02 + 9.0 * gap, 1.2 * max(1.0, gap * gap))
  step = scenes_a_second * seconds
  if playhead < target { min(playhead + step, target) } else { max(playhead - step, target) }
}
