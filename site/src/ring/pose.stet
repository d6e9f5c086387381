// Where a performer is and how they hold themselves, and the few motions that every trick is made
// of.

import math { pi }

pub data Pose {
  // This is the middle of the coin that's the performer's body.
  x: F64,
  y: F64,
  degrees: F64 = 0.0,
  scale: F64 = 1.0,
  // At 0 the arms are bearing weight, and at 1 they're flung wide.
  flourish: F64 = 0.0,
  // From -1 to 1, this says which leg is lifted.
  stride: F64 = 0.0,
  // At 1 the knees are drawn up for a somersault.
  tuck: F64 = 0.0,
}

pub fn Pose.transform(self) -> Text {
  "translate({point(@x, @y)}) rotate({@degrees.to_fixed(1)}) scale({@scale.to_fixed(3)})"
}

pub fn point(x: F64, y: F64) -> Text { "{x.to_fixed(1)} {y.to_fixed(1)}" }

pub fn mix(from: F64, to: F64, part: F64) -> F64 { from + (to - from) * part }

// Returns how much of a stretch of a scene has gone by, from 0 before it to 1 after it.
pub fn phase(progress: F64, start: F64, end: F64) -> F64 {
  ((progress - start) / (end - start)).clamp(0.0, 1.0)
}

pub fn ease(part: F64) -> F64 { part * part * (3.0 - 2.0 * part) }

// Rises from 0 to 1, and falls back.
pub fn hump(part: F64) -> F64 { 4.0 * part * (1.0 - part) }

// Swings between -1 and 1, starting and ending at 0.
pub fn swing(part: F64, times: Int) -> F64 { (2.0 * pi * F64(times) * part).sin() }

pub fn Pose.slide(self, to: Pose, part: F64) -> Pose {
  Pose {
    x: mix(@x, to.x, part),
    y: mix(@y, to.y, part),
    degrees: mix(@degrees, to.degrees, part),
    scale: mix(@scale, to.scale, part),
    flourish: mix(@flourish, to.flourish, part),
    stride: mix(@stride, to.stride, part),
    tuck: mix(@tuck, to.tuck, part),
  }
}

// Sets off toward `corner`, and rounds it to arrive at `to`.
pub fn Pose.curve(self, corner: Pose, to: Pose, part: F64) -> Pose {
  @slide(corner, part).slide(corner.slide(to, part), part)
}

pub fn Pose.run(self, to: Pose, part: F64, paces: Int) -> Pose {
  pose = @slide(to, part)
  stride = swing(part, paces)
  Pose { ..pose, y: pose.y - 5.0 * stride.abs(), stride, flourish: min(1.0, 3.0 * hump(part)) }
}

pub fn Pose.somersault(self, to: Pose, part: F64, height: F64) -> Pose {
  pose = @slide(to, part)
  Pose { ..pose, y: pose.y - height * hump(part) }.head_over_heels(part)
}

pub fn Pose.head_over_heels(self, part: F64) -> Pose {
  Pose { ..self, degrees: -360.0 * ease(part), tuck: hump(part) }
}
