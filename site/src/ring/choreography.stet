// Gives each performer's pose. A pose depends on nothing but the frame, so every move runs
// backward.
import math { tau }
import ../rules/cast { Frame, Role, flash }
import ./marks
import ./pose { Pose, ease, hump, mix, phase, swing }

pub fn pose_of(role: Role, frame: Frame) -> Pose {
  pose = match role.troupe {
    :pound => pound(frame)
    :pyramid => pyramid_shilling(role.place, frame)
    :tower => tower_penny(role, frame)
    :waiting_shillings if is_crowd(frame) => one_of_crowd(role.place, frame)
    :waiting_shillings => waiting_shilling(role.place, frame)
    :waiting_pence if is_star(role, frame) => star(frame)
    :waiting_pence => waiting_penny(role.place, frame)
  }

  match frame.scene.move {
    :pose | :rule_off => Pose { ..pose, flourish: hump(frame.progress) }
    :call | :climb => sway(pose, 12.0 * swing(frame.progress, 1))
    :tremble | :remember => sway(pose, 34.0 * swing(frame.progress, 2))
    :ladder if role.troupe != :waiting_pence =>
      sway(pose, 26.0 * swing(phase(frame.progress, 0.0, 0.9), 4))
    else => pose
  }
}

// Says whether this is the very small penny who pays for the matches.
pub fn is_star(role: Role, frame: Frame) -> Bool {
  frame.scene.is_finale()
    and (role.troupe == :waiting_pence or role == Role { troupe: :tower, place: 11 })
}

// Bends a formation like a reed. The top of a full tower moves by about `lean`.
fn sway(pose: Pose, lean: F64) -> Pose {
  height = max(0.0, marks.floor - 50.0 - pose.y) / 550.0
  Pose { ..pose, x: pose.x + lean * height * height, degrees: pose.degrees + 0.25 * lean * height }
}

fn waiting_penny(place: Int, frame: Frame) -> Pose {
  mark = marks.in_penny_queue(place)
  match frame.scene.move {
    :enter => run_in(mark, frame)
    :climb => climb(place, frame)
    else => mark
  }
}

fn waiting_shilling(place: Int, frame: Frame) -> Pose {
  before = frame.scene.before
  mark = marks.in_shilling_queue(place)
  if frame.scene.move == :enter { return run_in(mark, frame) }
  part = in_turn(frame.progress, place, before.waiting_shillings)
  vault(mark, marks.in_pyramid(before.pyramid + place), part)
}

fn is_crowd(frame: Frame) -> Bool {
  frame.company().waiting_shillings > marks.shilling_queue_length
}

// Strongmen who are too many to queue go straight to their places, and there they flex in turn.
fn one_of_crowd(place: Int, frame: Frame) -> Pose {
  company = frame.company()
  mark = marks.in_pyramid(company.pyramid + place)
  part = in_turn(frame.progress, place, company.waiting_shillings)
  if frame.scene.move == :mount {
    return Pose { ..mark, flourish: hump(part), scale: 1.0 + 0.2 * hump(part) }
  }

  start = Pose { ..marks.in_pyramid(0), x: marks.wings }
  if mark.y == start.y { start.run(mark, part, 4) } else { start.somersault(mark, part, 150.0) }
}

// A strongman springs up beside the tower, somersaults through the gap that it makes for him, and
// drops onto his mark from above. That way he hides nobody.
fn vault(start: Pose, mark: Pose, part: F64) -> Pose {
  gap = marks.gap_in_tower
  pose = if part < 0.45 {
    start.curve(Pose { ..gap, x: marks.vault_x }, gap, phase(part, 0.0, 0.45))
  } else {
    gap.curve(Pose { ..gap, x: mark.x }, mark, phase(part, 0.45, 1.0))
  }

  pose.head_over_heels(part)
}

// The whole price runs on in file, from just beyond the right of the stage.
fn run_in(mark: Pose, frame: Frame) -> Pose {
  distance = marks.wings - marks.in_penny_queue(frame.scene.after.waiting_pence).x
  Pose { ..mark, x: mark.x + distance }.run(mark, ease(frame.progress), 4)
}

// Shares a scene among performers who set off one after another.
fn in_turn(progress: F64, place: Int, count: Int) -> F64 {
  interval = 0.5 / F64(count)
  phase(progress, 0.1 + interval * F64(place), 1.0 - interval * F64(count - 1 - place))
}

// The queue files up to the tower, and those who have room scramble up its side and flip onto the
// top. They set off a beat apart and all move one place in a beat, so nobody catches anyone up.
fn climb(place: Int, frame: Frame) -> Pose {
  Frame { scene, progress } = frame
  climbers = scene.after.tower - scene.before.tower
  last_landing = scene.before.tower + 3 * climbers
  beat = phase(progress, 0.1, 1.0) * F64(last_landing) - F64(place)

  places_forward = min(place, climbers)
  front = marks.in_penny_queue(place - places_forward)
  at_front = F64(places_forward)
  if place > 0 and (beat < at_front or place >= climbers) {
    return marks.in_penny_queue(place)
      .run(front, phase(beat, 0.0, at_front), (places_forward + 1) / 2)
  }

  level = scene.before.tower + place
  shoulder = marks.beside_tower(level)
  at_shoulder = at_front + F64(level + 1)
  if beat < at_shoulder {
    return front.run(shoulder, phase(beat, at_front, at_shoulder), level / 2 + 1)
  }

  shoulder.somersault(marks.in_tower(level), phase(beat, at_shoulder, at_shoulder + 2.0), 34.0)
}

pub fn star(frame: Frame) -> Pose {
  part = frame.progress
  mark = marks.star_waiting
  if frame.scene.move == :enter { return Pose { ..mark, x: marks.wings }.run(mark, part, 7) }

  foot = marks.star_at(marks.ladder_x, marks.floor + 10.0)
  top = Pose { ..marks.star_on_top, x: marks.ladder_x }
  if part < 0.2 { return mark.run(foot, phase(part, 0.08, 0.2), 4) }
  if part < 0.78 { return foot.run(top, phase(part, 0.2, 0.78), 12) }
  if part < 0.86 {
    return Pose { ..top, flourish: hump(phase(part, 0.78, 0.86)) }
  }

  top.somersault(marks.star_on_top, phase(part, 0.86, 0.97), 44.0)
}

fn tower_penny(role: Role, frame: Frame) -> Pose {
  mark = if is_star(role, frame) { marks.star_on_top } else { marks.in_tower(role.place) }
  match frame.scene.move {
    :mount if role.place >= marks.pennies_below_gap and not is_crowd(frame) => {
      aloft = Pose { ..mark, y: mark.y - marks.gap_height, flourish: 1.0, tuck: 1.0 }
      mark.slide(aloft, ease(hump(phase(frame.progress, 0.1, 1.0))))
    }
    :tumble => whirl(mark, marks.pence_hub, 125.0, F64(role.place) / 12.0, frame.progress)
    else => mark
  }
}

fn pyramid_shilling(place: Int, frame: Frame) -> Pose {
  mark = marks.in_pyramid(place)
  match frame.scene.move {
    :tumble if place == frame.scene.before.pyramid => {
      grown = ease(phase(frame.progress, flash, 0.66))
      newborn = Pose { ..marks.pence_hub, scale: mix(0.9, 1.7, grown), flourish: grown }
      newborn.somersault(mark, phase(frame.progress, 0.72, 0.98), 130.0)
    }
    :grand_tumble => whirl(mark, marks.shillings_hub, 232.0, F64(place) / 20.0, frame.progress)
    else => mark
  }
}

// Tumblers spring from their marks into a wheel, which spins ever faster and closes on its hub.
fn whirl(mark: Pose, hub: Pose, radius: F64, spoke: F64, progress: F64) -> Pose {
  part = phase(progress, 0.06, flash)
  closed = phase(part, 0.65, 1.0).powi(2)
  turns = 0.4 - spoke - 1.2 * part * part
  reach = radius * mix(1.0, 0.16, closed)
  on_wheel = Pose {
    x: hub.x + reach * (tau * turns).cos(),
    y: hub.y + reach * (tau * turns).sin(),
    degrees: 360.0 * (turns - closed) + 90.0,
    scale: mark.scale * mix(1.0, 0.75, closed),
    flourish: 1.0 - closed,
    tuck: part,
  }

  mark.slide(on_wheel, ease(phase(part, 0.0, 0.45)))
}

fn pound(frame: Frame) -> Pose {
  part = frame.progress
  if frame.scene.move == :ovation {
    return Pose { ..marks.elephant, flourish: ease(phase(part, 0.0, 0.4)) }
  }

  newborn = Pose { ..marks.shillings_hub, scale: 0.3 }
  newborn.somersault(marks.elephant, phase(part, flash, 0.92), 90.0)
}
