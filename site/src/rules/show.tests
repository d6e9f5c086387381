import ./samples { bill_of }
import ./wares { Ware }

// Seed 1 begins with tea at 2s 10d and bacon at 1s 8d.
test "bacon's pennies fill the tower, tumble, and start another" {
  scenes = scenes_of(Bill(1))[..13]
  expect scenes.map(scene => (scene.move, scene.after.pyramid, scene.after.tower)) == [
    (Move.overture, 0, 0),
    (:call, 0, 0), (:enter, 0, 0), (:mount, 2, 0), (:climb, 2, 10), (:pose, 2, 10),
    (:call, 2, 10), (:enter, 2, 10), (:mount, 3, 10), (:climb, 3, 12), (:tumble, 4, 0),
    (:climb, 4, 6), (:pose, 4, 6),
  ]
}

test "every show builds to the same finale" (seed: Int) {
  moves = scenes_of(Bill(seed)).map(scene => scene.move)
  expect moves[moves.size - 7..]
    == [Move.tremble, :remember, :enter, :ladder, :tumble, :grand_tumble, :ovation]
}

test "at each pose the ring holds the total as a grocer would write it" (seed: Int) {
  bill = Bill(seed)
  poses = scenes_of(bill).filter(scene => scene.move is :pose | :tremble)
  expect poses.size == bill.lines.size - 1
  var sum = 0
  for at, scene in poses {
    sum += bill.lines[at].price
    expect scene.after == Company { pyramid: sum / 12, tower: sum % 12 }
  }
}

// Adds a bill's lines and its show's moves to a fingerprint.
fn imprint(edit fingerprint: Int, bill: Bill) {
  var script = ""
  for line in bill.lines { script.add("{line.item.name()} {line.price} ") }
  for scene in scenes_of(bill) { script.add("{scene.move.name} ") }
  for byte in script.bytes { fingerprint = (fingerprint * 131 + byte) % 1_000_000_007 }
}

// The fingerprint was taken before visitors could write their own bills.
test "the first ten thousand seeds keep their bills and their shows" {
  var fingerprint = 0
  for seed in 0..10_000 { imprint(edit fingerprint, Bill(seed)) }
  expect fingerprint == 802_916_975
}

// The fingerprint was taken before Mrs Pym could be asked to leave the meat and fish.
test "orders of every length and total keep their bills and their shows" {
  var fingerprint = 0
  for count in 1..=10 {
    for pence in count..=239 {
      wares = List.filled_by(count - 1, at => Ware.all[(pence + at * count) % Ware.all.size])
      purchases = wares.map(ware => (Text(ware.name), 1)) + [(Text("hat"), pence - wares.size)]
      imprint(edit fingerprint, bill_of(purchases))
    }
  }

  expect fingerprint == 459_071_451
}

test "a short order is ruled off once, after its last line, and a full one never is" {
  for pence in 2..=239 {
    scenes = scenes_of(bill_of([("matches", 1), ("goose", pence - 1)]))
    ruled_off =
      scenes.filter(scene => scene.move == :rule_off).map(scene => (Int(scene.priced), scene.after))
    expect ruled_off
      == if pence == 239 { [] } else { [(2, Company { pyramid: pence / 12, tower: pence % 12 })] }

    // The visitor's matches are a penny like any other.
    expect scenes[..5].map(scene => scene.move) == [Move.overture, :call, :enter, :climb, :pose]
    expect scenes[scenes.size - 7..].map(scene => scene.move) == finale
  }
}
