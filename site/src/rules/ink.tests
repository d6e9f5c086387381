import ./samples { bill_of }
import ./show { scenes_of }

test "a price has ink from the instant that its performers count" {
  bill = Bill(1)
  [_, call, entrance, ..] = scenes_of(bill) else panic("the show is too short")
  expect entries_at(bill, Frame { scene: call, progress: 1.0 })[0].ink == Ink { price: 0.0 }

  first_step = Frame { scene: entrance, progress: 0.0 }
  expect first_step.company().worth() == 34
  expect entries_at(bill, first_step)[0].ink.price > 0.0
}

test "the rule is drawn under the order's last line, and stays there" {
  bill = bill_of([("goose", 150), ("sauce", 86)])
  scenes = scenes_of(bill)
  ruling = scenes.find_where(scene => scene.move == :rule_off) else panic("it isn't ruled off")
  for at, scene in scenes {
    for line, entry in entries_at(bill, Frame { scene, progress: 0.25 }) {
      expect entry.ruled
        == if line != 1 or at < ruling { 0.0 } else if at == ruling { 0.5 } else { 1.0 }
    }
  }
}

test "a seed's bill and a full order have no rule" {
  bill = each(Bill(1), bill_of([("bicycle", 239)]))
  for scene in scenes_of(bill) {
    expect entries_at(bill, Frame { scene, progress: 1.0 }).all(entry => entry.ruled == 0.0)
  }
}
