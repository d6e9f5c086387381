// Gives each performer's pose. A pose depends on nothing but the frame, so every move runs
// backward.
import math { tau }
import ../rules/cast { Frame, Role, flash }
import ./marks
import ./pose { Pose, ease, hump, mix, phase, swing }

pub fn pose_of(role: Role, frame: Frame) -> Pose {
  pose = match role.troupe {
    :pound => pound(frame)
    :pyramid => pyramid_shilling(role.place, frame)
    :tower => tower_penny(role, frame)
    :waiting_shillings => waiting_shilling(role.place, frame)
    :waiting_pence if is_star(role, frame) => star(frame)
    :waiting_pence => waiting_penny(role.place, frame)
  }

  match frame.scene.move {
    :pose => Pose { ..pose, flourish: hump(frame.progress) }
    :call | :climb => sway(pose, 12.0 * swing(frame.progress, 1))
    :tremble | :remember => sway(pose, 34.0 * swing(frame.progress, 2))
    :ladder if role.troupe != :waiting_pence =>
      sway(pose, 26.0 * swing(phase(frame.progress, 0.0, 0.9), 4))
    else => pose
  }
}

// Says whether this is the very small penny who pays for the matches.
pub fn is_star(role: Role, frame: Frame) -> Bool {
  frame.scene.is_finale()
    and (role.troupe == :waiting_pence or role == Role { troupe: :tower, place: 11 })
}

// Bends a formation like a reed. The top of a full tower moves by about `lean`.
fn sway(pose: Pose, lean: F64) -> Pose {
  height = max(0.0, marks.floor - 50.0 - pose.y) / 550.0
  Pose { ..pose, x: pose.x + lean * height * height, degrees: pose.degrees + 0.25 * lean * height }
}

fn waiting_penny(place: Int, frame: Frame) -> Pose {
  Frame { scene, progress } = frame
  mark = marks.in_penny_queue(place)
  climbers = scene.after.tower - scene.before.tower
  match scene.move {
    :enter => run_in(mark, frame)
    :climb if place < climbers =>
      climb(mark, scene.before.tower + place, in_turn(progress, place, climbers))
    :climb => mark.run(marks.in_penny_queue(place - climbers), phase(progress, 0.6, 1.0), 2)
    else => mark
  }
}

fn waiting_shilling(place: Int, frame: Frame) -> Pose {
  before = frame.scene.before
  mark = marks.in_shilling_queue(place)
  if frame.scene.move == :enter { return run_in(mark, frame) }
  part = in_turn(frame.progress, place, before.waiting_shillings)
  mark.somersault(marks.in_pyramid(before.pyramid + place), part, 270.0)
}

// The whole price runs on in file, from just beyond the right of the stage.
fn run_in(mark: Pose, frame: Frame) -> Pose {
  distance = marks.wings - marks.in_penny_queue(frame.scene.after.waiting_pence).x
  Pose { ..mark, x: mark.x + distance }.run(mark, ease(frame.progress), 4)
}

// Shares a scene among performers who set off one after another.
fn in_turn(progress: F64, place: Int, count: Int) -> F64 {
  interval = 0.5 / F64(count)
  phase(progress, 0.1 + interval * F64(place), 1.0 - interval * F64(count - 1 - place))
}

// A penny runs to the tower, scrambles up its side, and flips onto the top.
fn climb(start: Pose, place: Int, part: F64) -> Pose {
  top = marks.in_tower(place)
  foot = Pose { x: top.x - 36.0, y: marks.in_tower(0).y + 20.0 }
  shoulder = Pose { ..foot, y: top.y + 20.0 }
  if part < 0.3 { return start.run(foot, phase(part, 0.0, 0.3), 2) }
  if part < 0.75 {
    return foot.run(shoulder, phase(part, 0.3, 0.75), (place + 1) / 2)
  }

  shoulder.somersault(top, phase(part, 0.75, 1.0), 34.0)
}

pub fn star(frame: Frame) -> Pose {
  part = frame.progress
  mark = marks.star_waiting
  if frame.scene.move == :enter { return Pose { ..mark, x: marks.wings }.run(mark, part, 7) }

  foot = marks.star_at(marks.ladder_x, marks.floor + 10.0)
  top = Pose { ..marks.star_on_top, x: marks.ladder_x }
  if part < 0.2 { return mark.run(foot, phase(part, 0.08, 0.2), 4) }
  if part < 0.78 { return foot.run(top, phase(part, 0.2, 0.78), 12) }
  if part < 0.86 {
    return Pose { ..top, flourish: hump(phase(part, 0.78, 0.86)) }
  }

  top.somersault(marks.star_on_top, phase(part, 0.86, 0.97), 44.0)
}

fn tower_penny(role: Role, frame: Frame) -> Pose {
  mark = if is_star(role, frame) { marks.star_on_top } else { marks.in_tower(role.place) }
  if frame.scene.move != :tumble { return mark }
  whirl(mark, marks.pence_hub, 125.0, F64(role.place) / 12.0, frame.progress)
}

fn pyramid_shilling(place: Int, frame: Frame) -> Pose {
  mark = marks.in_pyramid(place)
  match frame.scene.move {
    :tumble if place == frame.scene.before.pyramid => {
      grown = ease(phase(frame.progress, flash, 0.66))
      newborn = Pose { ..marks.pence_hub, scale: mix(0.9, 1.7, grown), flourish: grown }
      newborn.somersault(mark, phase(frame.progress, 0.72, 0.98), 130.0)
    }
    :grand_tumble => whirl(mark, marks.shillings_hub, 232.0, F64(place) / 20.0, frame.progress)
    else => mark
  }
}

// Tumblers spring from their marks into a wheel, which spins ever faster and closes on its hub.
fn whirl(mark: Pose, hub: Pose, radius: F64, spoke: F64, progress: F64) -> Pose {
  part = phase(progress, 0.06, flash)
  closed = phase(part, 0.65, 1.0).powi(2)
  turns = 0.4 - spoke - 1.2 * part * part
  reach = radius * mix(1.0, 0.16, closed)
  on_wheel = Pose {
    x: hub.x + reach * (tau * turns).cos(),
    y: hub.y + reach * (tau * turns).sin(),
    degrees: 360.0 * (turns - closed) + 90.0,
    scale: mark.scale * mix(1.0, 0.75, closed),
    flourish: 1.0 - closed,
    tuck: part,
  }

  mark.slide(on_wheel, ease(phase(part, 0.0, 0.45)))
}

fn pound(frame: Frame) -> Pose {
  part = frame.progress
  if frame.scene.move == :ovation {
    return Pose { ..marks.elephant, flourish: ease(phase(part, 0.0, 0.4)) }
  }

  newborn = Pose { ..marks.shillings_hub, scale: 0.3 }
  newborn.somersault(marks.elephant, phase(part, flash, 0.92), 90.0)
}
