test "a bill opens with the staples, repeats nothing, and is a penny short" (seed: Int) {
  lines = Bill(seed).lines
  items = lines.map(line => line.item)
  expect items[..3] == [Item.stocked(:tea), :stocked(:bacon), :stocked(:candles)]
  expect Set.of(items).size == items.size
  expect total(lines[..lines.size - 1]) == 239
  expect lines.last() == Line { item: :stocked(:matches), price: 1 }
}

test "the first ten thousand seeds all make different bills" {
  bills = List.filled_by(10_000, seed => Bill(seed).lines)
  expect Set.of(bills).size == 10_000
}

test "every digit and every bit of a seed changes the bill" (seed: u16) {
  lines = Bill(seed).lines
  for power in 0..19 { expect Bill(Int(seed) - 10.pow(power)).lines != lines }
  for power in 0..63 { expect Bill(Int(seed) + 2.pow(power)).lines != lines }
}

// The shelf can't run out before the basket is full.
expect cheapest(staples) + cheapest(sundries) >= full_basket
