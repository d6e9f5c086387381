// Where a performer is and how they hold themselves, and the few motions that every trick is made
// of.

pub data Pose {
  // This is the middle of the coin that's the performer's body.
  x: F64,
  y: F64,
  degrees: F64 = 0.0,
  scale: F64 = 1.0,
  // At 0 the arms are bearing weight, and at 1 they're flung wide.
  flourish: F64 = 0.0,
  // From -1 to 1, this says which leg is lifted.
  stride: F64 = 0.0,
  // At 1 the knees are drawn up for a somersault.
  tuck: F64 = 0.0,
}

pub fn Pose.transform(self) -> Text {
  "translate({point(@x, @y)}) rotate({@degrees.to_fixed(1)}) scale({@scale.to_fixed(3)})"
}

pub fn point(x: F64, y: F64) -> Text { "{x.to_fixed(1)} {y.to_fixed(1)}" }

pub fn mix(from: F64, to: F64, part: F64) -> F64 { from + (to - from) * part }
