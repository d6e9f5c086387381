import ./show { scenes_of }

test "a price has ink from the instant that its performers count" {
  bill = Bill(1)
  [_, call, entrance, ..] = scenes_of(bill) else panic("the show is too short")
  expect entries_at(bill, Frame { scene: call, progress: 1.0 })[0].ink == Ink { price: 0.0 }

  first_step = Frame { scene: entrance, progress: 0.0 }
  expect first_step.company().worth() == 34
  expect entries_at(bill, first_step)[0].ink.price > 0.0
}
