test "twelve pennies become one shilling at the flash, while the queue waits" {
  before = Company { tower: 12, waiting_pence: 1 }
  scene = Scene { move: :tumble, priced: 1, before, after: before.with_pence_carried() }
  expect Frame { scene, progress: flash - 0.001 }.cast().size == 13
  expect Frame { scene, progress: flash }.cast().map(role => role.troupe)
    == [Troupe.pyramid, :waiting_pence]
}
