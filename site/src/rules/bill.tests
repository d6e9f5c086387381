import ./samples { bill_of }

test "a bill opens with the staples, repeats nothing, and is a penny short" (seed: Int) {
  lines = Bill(seed).lines
  items = lines.map(line => line.item)
  expect items[..3] == [Item.stocked(:tea), :stocked(:bacon), :stocked(:candles)]
  expect Set.of(items).size == items.size
  expect total(lines[..lines.size - 1]) == 239
  expect lines.last() == Line { item: :stocked(:matches), price: 1 }
}

test "the first ten thousand seeds all make different bills" {
  bills = List.filled_by(10_000, seed => Bill(seed).lines)
  expect Set.of(bills).size == 10_000
}

test "every digit and every bit of a seed changes the bill" (seed: u16) {
  lines = Bill(seed).lines
  for power in 0..19 { expect Bill(Int(seed) - 10.pow(power)).lines != lines }
  for power in 0..63 { expect Bill(Int(seed) + 2.pow(power)).lines != lines }
}

// The shelf can't run out before the basket is full.
expect cheapest(staples) + cheapest(sundries) >= full_basket

fn as_written(bill: Bill) -> List<(Text, Int)> {
  bill.lines.map(line => (line.item.as_written(), Int(line.price)))
}

test "an order of 19s 11d gets only the matches" {
  expect as_written(bill_of([("bicycle", 239)])) == [("bicycle", 239), ("1 box matches", 1)]
}

test "the sweets and the matches come even if the visitor has some" {
  expect as_written(bill_of([("matches", 1), ("boiled sweets", 235)]))
    == [("matches", 1), ("boiled sweets", 235), ("1 bag sweets", 3), ("1 box matches", 1)]
}

// Checks the bill for an order of these wares, each at 1d but the first.
fn expect_made_up(wares: [Ware], shortfall: Int) {
  purchases = List.filled_by(
    wares.size,
    at => ("best {wares[at].name}", if at == 0 { 240 - wares.size - shortfall } else { 1 }),
  )
  bill = bill_of(purchases)
  expect as_written(bill)[..wares.size] == purchases and bill.own_lines == wares.size

  additions = bill.lines[wares.size..bill.lines.size - 1]
  expect total(additions) == shortfall
  expect Set.of(additions.map(line => line.item)).size == additions.size
  for at, line in additions {
    :stocked(ware) = line.item else panic("that's not from the shop")
    if ware == :sweets {
      expect at == additions.size - 1 and line.price <= 12
    } else {
      expect ware != :matches and not wares.has(ware) and ware.low <= line.price <= ware.high
    }
  }
}

test "Mrs Pym makes up any shortfall without the ten dearest wares, or the ten cheapest" {
  dearest_ten: List<Ware> = [
    :butter, :tea, :coffee, :ham, :salmon, :biscuits, :cheese, :peaches, :eggs, :cocoa,
  ]
  for shortfall in 0..=229 {
    expect_made_up(dearest_ten, shortfall)
    expect_made_up(shelves.sorted_by(ware => ware.low)[..10], shortfall)
  }
}

test "Mrs Pym makes up any shortfall without any wares" (first: Ware, others: List<Ware>) {
  wares = [first] + others[..min(9, others.size)]
  for shortfall in 0..240 - wares.size { expect_made_up(wares, shortfall) }
}
