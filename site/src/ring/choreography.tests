import ../rules/bill { Bill }
import ../rules/company { Company }
import ../rules/samples { bill_of }
import ../rules/show { Move, Scene, scenes_of }

fn poses(frame: Frame) -> List<Pose> { frame.cast().map(role => pose_of(role, frame)) }

fn distance(a: Pose, b: Pose) -> F64 { (a.x - b.x).hypot(a.y - b.y) }

test "each scene ends with everyone on their own mark for the next" {
  expect_no_jumps_between(scenes_of(Bill(each(0..12))))
}

test "a crowd of any size ends each scene on its marks for the next" {
  for shillings in 1..20 {
    expect_no_jumps_between(scenes_of(bill_of([("hat", 11), ("boots", 12 * shillings)])))
    expect_no_jumps_between(scenes_of(bill_of([
      ("hat", 235 - 12 * shillings),
      ("boots", 12 * shillings + 4),
    ])))
  }
}

fn expect_no_jumps_between(scenes: [Scene]) {
  for at in 1..scenes.size {
    ending = poses(Frame { scene: scenes[at - 1], progress: 1.0 })

    // Newcomers start in the wings, beyond the right of the stage.
    starting = poses(Frame { scene: scenes[at], progress: 0.0 }).filter(pose => pose.x < 840.0)
    expect ending.size == starting.size
    for pose in starting {
      expect ending.count(other => distance(pose, other) < 0.01) == 1
    }
  }
}

test "once they've run in, nobody who is counted is out of sight" {
  for scene in scenes_of(Bill(each(0..6))).filter(scene => scene.move != :enter) {
    for step in 0..=10 {
      for pose in poses(Frame { scene, progress: F64(step) / 10.0 }) {
        expect 40.0 < pose.x < 770.0 and 90.0 < pose.y < 820.0 and pose.scale > 0.25
      }
    }
  }
}

// Returns each different scene in the shows that the page picks for itself, and in the dearest
// order.
fn repertoire() -> Set<Scene> {
  var scenes = Set.of(scenes_of(bill_of([("bicycle", 239)])))
  for seed in 0..10_000 {
    // No pose depends on how many lines are priced.
    for scene in scenes_of(Bill(seed)) { scenes.add(Scene { ..scene, priced: 0 }) }
  }

  scenes
}

test "in ten thousand shows, each scene ends with every coin on stage and clear of the others" {
  set_time_limit(2m)
  for scene in repertoire() {
    ending = poses(Frame { scene, progress: 1.0 })
    for at, pose in ending {
      expect 40.0 < pose.x < 770.0 and 90.0 < pose.y < 820.0 and pose.scale > 0.5

      // A penny's coin is 34 across.
      expect ending[..at].all(other => distance(pose, other) >= 34.0)
    }
  }
}

test "nobody goes near the corner above the grocer's balloon, where the Play button may be" {
  set_time_limit(2m)
  for scene in repertoire() {
    for step in 0..=20 {
      // The board begins at 199 across, and the balloon at 220 down. This allows for a coin's size.
      in_ring = poses(Frame { scene, progress: F64(step) / 20.0 })
      expect in_ring.all(pose => pose.x > 250.0 or pose.y > 270.0)
    }
  }
}

// Returns the performers whose coins are off the stage, or lie over another's.
fn hard_to_count(frame: Frame) -> List<Role> {
  var found = List<Role>(), coins = List<(Pose, F64)>()
  for role in frame.cast() {
    pose = pose_of(role, frame)
    radius = pose.scale * if role.troupe.pence_each == 1 { 17.0 } else { 28.0 }
    is_on_stage = 40.0 < pose.x < 770.0 and 90.0 < pose.y < 820.0
    is_clear = coins.all(((other, reach)) => distance(pose, other) >= radius + reach)
    if not is_on_stage or not is_clear { found.push(role) }
    coins.push((pose, radius))
  }

  found
}

test "wherever a show pauses between tumbles, no coin covers another" (seed: Int, step: u8) {
  for scene in scenes_of(Bill(seed)) {
    if scene.move is :enter | :tumble | :grand_tumble { continue }
    expect hard_to_count(Frame { scene, progress: F64(step) / 255.0 }) == []
  }
}

// Returns every climb and every leap that a price can call for, with as many others in the way as
// there can be short of a pound.
fn crowded_scenes() -> List<Scene> {
  var scenes = List<Scene>()
  for tower in 0..12 {
    for waiting_pence in 1..12 {
      before = Company { pyramid: (239 - tower - waiting_pence) / 12, tower, waiting_pence }
      scenes.push(Scene { move: :climb, priced: 0, before, after: before.with_pence_up() })
    }

    for waiting_shillings in 1..20 {
      for pyramid in 0..20 - waiting_shillings {
        waiting_pence = min(11, 239 - tower - 12 * (pyramid + waiting_shillings))
        before = Company { pyramid, tower, waiting_shillings, waiting_pence }
        scenes.push(Scene { move: :mount, priced: 0, before, after: before.with_shillings_up() })
      }
    }
  }

  scenes
}

test "every climb and every leap keeps clear of the crowd, all the way" {
  set_time_limit(2m)
  for scene in crowded_scenes() {
    for step in 0..=200 {
      expect hard_to_count(Frame { scene, progress: F64(step) / 200.0 }) == []
    }
  }
}

test "at any total, the company keeps clear as it sways and takes its bow" {
  set_time_limit(2m)
  for pence in 0..240 {
    company = Company { pyramid: pence / 12, tower: pence % 12 }
    for move in [Move.call, :pose, :rule_off] {
      scene = Scene { move, priced: 0, before: company, after: company }
      for step in 0..=40 {
        expect hard_to_count(Frame { scene, progress: F64(step) / 40.0 }) == []
      }
    }
  }
}

test "nobody jumps in the middle of a scene" {
  set_time_limit(2m)
  bills = [
    Bill(1),
    Bill(40),
    Bill(9963),
    bill_of([("bicycle", 239)]),
    bill_of([("hat", 119), ("boots", 117)]),
  ]
  for scene in crowded_scenes() + bills.flat_map(bill => scenes_of(bill)) {
    for step in 0..500 {
      now = Frame { scene, progress: F64(step) / 500.0 }
      next = Frame { scene, progress: F64(step + 1) / 500.0 }
      staying = next.cast()
      for role in now.cast().filter(role => staying.has(role)) {
        expect distance(pose_of(role, now), pose_of(role, next)) < 15.0
      }
    }
  }
}

test "a strongman who is off the ground stands on two who came before him" {
  place = each(0..20)
  mark = marks.in_pyramid(place)
  bearers = List
    .filled_by(place, other => marks.in_pyramid(other))
    .count(other => other.y > mark.y and distance(mark, other) < 90.0)
  expect bearers == if mark.y == marks.in_pyramid(0).y { 0 } else { 2 }
}
