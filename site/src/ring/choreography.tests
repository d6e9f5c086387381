import ../rules/bill { Bill }
import ../rules/show { Scene, scenes_of }

fn poses(frame: Frame) -> List<Pose> { frame.cast().map(role => pose_of(role, frame)) }

fn distance(a: Pose, b: Pose) -> F64 { (a.x - b.x).hypot(a.y - b.y) }

test "each scene ends with everyone on their own mark for the next" {
  scenes = scenes_of(Bill(each(0..12)))
  for at in 1..scenes.size {
    ending = poses(Frame { scene: scenes[at - 1], progress: 1.0 })

    // Newcomers start in the wings, beyond the right of the stage.
    starting = poses(Frame { scene: scenes[at], progress: 0.0 }).filter(pose => pose.x < 840.0)
    expect ending.size == starting.size
    for pose in starting {
      expect ending.count(other => distance(pose, other) < 0.01) == 1
    }
  }
}

test "once they've run in, nobody who is counted is out of sight" {
  for scene in scenes_of(Bill(each(0..6))).filter(scene => scene.move != :enter) {
    for step in 0..=10 {
      for pose in poses(Frame { scene, progress: F64(step) / 10.0 }) {
        expect 40.0 < pose.x < 770.0 and 90.0 < pose.y < 820.0 and pose.scale > 0.25
      }
    }
  }
}

// Returns each different scene in the shows that the page picks for itself.
fn repertoire() -> Set<Scene> {
  var scenes = Set<Scene>()
  for seed in 0..10_000 {
    // No pose depends on how many lines are priced.
    for scene in scenes_of(Bill(seed)) { scenes.add(Scene { ..scene, priced: 0 }) }
  }

  scenes
}

test "in ten thousand shows, each scene ends with every coin on stage and clear of the others" {
  set_time_limit(2m)
  for scene in repertoire() {
    ending = poses(Frame { scene, progress: 1.0 })
    for at, pose in ending {
      expect 40.0 < pose.x < 770.0 and 90.0 < pose.y < 820.0 and pose.scale > 0.5

      // A penny's coin is 34 across.
      expect ending[..at].all(other => distance(pose, other) >= 34.0)
    }
  }
}

test "nobody jumps in the middle of a scene" {
  set_time_limit(2m)
  for scene in scenes_of(Bill(each(1, 40, 9963))) {
    for step in 0..500 {
      now = Frame { scene, progress: F64(step) / 500.0 }
      next = Frame { scene, progress: F64(step + 1) / 500.0 }
      staying = next.cast()
      for role in now.cast().filter(role => staying.has(role)) {
        expect distance(pose_of(role, now), pose_of(role, next)) < 15.0
      }
    }
  }
}

test "a strongman who is off the ground stands on two who came before him" {
  place = each(0..20)
  mark = marks.in_pyramid(place)
  bearers = List
    .filled_by(place, other => marks.in_pyramid(other))
    .count(other => other.y > mark.y and distance(mark, other) < 90.0)
  expect bearers == if mark.y == marks.in_pyramid(0).y { 0 } else { 2 }
}
