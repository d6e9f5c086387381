import ./bill { Bill }
import ./show { scenes_of }

test "scrolling past either end leaves the show at that end" {
  scenes = scenes_of(Bill(1))
  expect frame_at(scenes, playhead_at(scenes, -0.3)) == Frame { scene: scenes[0], progress: 0.0 }
  end = frame_at(scenes, playhead_at(scenes, 1.3))
  expect end.scene.move == :ovation and end.progress == 1.0
}

test "scrolling stops in every scene but the entrances, in order" {
  scenes = scenes_of(Bill(1))
  stops = List.filled_by(1000, step => playhead_at(scenes, F64(step) / 1000.0).to_int_clamped())
  expect stops == stops.sorted()
  for at, scene in scenes { expect stops.has(at) == (scene.move != :enter) }
}

test "the playhead arrives within three seconds, and never overshoots" (from: u8, to: u8) {
  var playhead = F64(from)
  for _ in 0..180 {
    playhead = glide(playhead, F64(to), 1.0 / 60.0)
    expect F64(min(from, to)) <= playhead <= F64(max(from, to))
  }

  expect playhead == F64(to)
}
