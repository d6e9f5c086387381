import ./samples { bill_of, order_of }
import ./shelves { shelves }

test "a bill opens with the staples, repeats nothing, and is a penny short" (seed: Int) {
  lines = Bill(seed).lines
  items = lines.map(line => line.item)
  expect items[..3] == [Item.stocked(:tea), :stocked(:bacon), :stocked(:candles)]
  expect Set.of(items).size == items.size
  expect total(lines[..lines.size - 1]) == 239
  expect lines.last() == Line { item: :stocked(:matches), price: 1 }
}

test "the first ten thousand seeds all make different bills" {
  bills = List.filled_by(10_000, seed => Bill(seed).lines)
  expect Set.of(bills).size == 10_000
}

test "every digit and every bit of a seed changes the bill" (seed: u16) {
  lines = Bill(seed).lines
  for power in 0..19 { expect Bill(Int(seed) - 10.pow(power)).lines != lines }
  for power in 0..63 { expect Bill(Int(seed) + 2.pow(power)).lines != lines }
}

fn as_written(bill: Bill) -> List<(Text, Int)> {
  bill.lines.map(line => (line.item.as_written(), Int(line.price)))
}

test "an order of 19s 11d gets only the matches" {
  expect as_written(bill_of([("bicycle", 239)])) == [("bicycle", 239), ("1 box matches", 1)]
}

test "the sweets and the matches come even if the visitor has some" {
  expect as_written(bill_of([("matches", 1), ("boiled sweets", 235)]))
    == [("matches", 1), ("boiled sweets", 235), ("1 bag sweets", 3), ("1 box matches", 1)]
}

const meat_and_fish: List<Ware> = [:bacon, :ham, :salmon, :sardines]

// Returns the lines of an order for these wares, each at 1d but the first.
fn short_by(shortfall: Int, wares: [Ware]) -> List<(Text, Int)> {
  List.filled_by(
    wares.size,
    at => ("best {wares[at].name}", if at == 0 { 240 - wares.size - shortfall } else { 1 }),
  )
}

fn expect_made_up(wares: [Ware], shortfall: Int, is_meatless: Bool = false) {
  purchases = short_by(shortfall, wares)
  bill = bill_of(purchases, is_meatless: is_meatless)
  expect as_written(bill)[..wares.size] == purchases and bill.own_lines == wares.size

  additions = bill.lines[wares.size..bill.lines.size - 1]
  expect total(additions) == shortfall
  expect Set.of(additions.map(line => line.item)).size == additions.size
  for at, line in additions {
    :stocked(ware) = line.item else panic("that's not from the shop")
    if ware == :sweets {
      expect at == additions.size - 1 and line.price <= 12
    } else {
      expect ware != :matches and not wares.has(ware) and ware.low <= line.price <= ware.high
      expect not (is_meatless and meat_and_fish.has(ware))
    }
  }
}

test "Mrs Pym makes up any shortfall without the ten dearest wares, or the ten cheapest" {
  dearest_ten: List<Ware> = [
    :butter, :tea, :coffee, :ham, :salmon, :biscuits, :cheese, :peaches, :eggs, :cocoa,
  ]
  for shortfall in 0..=229 {
    expect_made_up(dearest_ten, shortfall)
    expect_made_up(shelves.sorted_by(ware => ware.low)[..10], shortfall)
  }
}

test "Mrs Pym makes up any shortfall without any wares" (first: Ware, others: List<Ware>) {
  wares = [first] + others[..min(9, others.size)]
  for shortfall in 0..240 - wares.size { expect_made_up(wares, shortfall) }
}

// Tries the tick at every shortfall. It may be refused only if the whole shop would be too little.
fn expect_meatless_or_impossible(wares: [Ware]) {
  var most = 12
  for ware in Ware.all {
    if ware is :sweets | :matches or meat_and_fish.has(ware) or wares.has(ware) { continue }
    most += ware.high
  }

  for shortfall in 0..240 - wares.size {
    order = order_of(short_by(shortfall, wares))
    if shortfall <= most {
      expect order.wanting_without_meat() is none
      expect_made_up(wares, shortfall, is_meatless: true)
    } else {
      expect order.wanting_without_meat() == shortfall - most
      expect order.with_tick(true) is none and order.with_tick(false) == order
    }
  }
}

test "Mrs Pym does without meat and fish if she can, as the dearest or the cheapest wares go" {
  others = shelves.filter(ware => not meat_and_fish.has(ware))
  for count in 1..=10 {
    expect_meatless_or_impossible(others.sorted_by(ware => -Int(ware.high))[..count])
    expect_meatless_or_impossible(others.sorted_by(ware => ware.low)[..count])
  }
}

test "Mrs Pym does without meat and fish if she can, whatever has gone" (
  first: Ware,
  others: List<Ware>,
) {
  expect_meatless_or_impossible([first] + others[..min(9, others.size)])
}

test "no order that names seven wares or fewer has its tick refused" {
  others = shelves.filter(ware => not meat_and_fish.has(ware))
  dearest_seven = others.sorted_by(ware => -Int(ware.high))[..7]
  expect order_of(short_by(232, dearest_seven)).with_tick(true) is not none
}

test "the tick makes no difference where there's room only for sweets, or for nothing" {
  expect as_written(bill_of([("mum's hat", 119), ("boots & laces", 117)], is_meatless: true))
    == [("mum's hat", 119), ("boots & laces", 117), ("1 bag sweets", 3), ("1 box matches", 1)]
  expect as_written(bill_of([("bicycle", 239)], is_meatless: true))
    == [("bicycle", 239), ("1 box matches", 1)]
}
