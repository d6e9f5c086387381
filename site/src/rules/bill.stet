// The bill, and the pricing of its lines. seed_basket.stet and making_up.stet choose the wares.
import random { Rng }
import ./item { Item }
import ./making_up { is_named, shelves_for, top_up }
import ./money { Price, penny_short }
import ./order { Order }
import ./purchase { cost }
import ./seed_basket { fill_basket }
import ./shelves { cheapest, dearest }
import ./wares { Ware }

pub data Line { item: Item, price: Price }

// It opens with `own_lines` from a visitor's order, of which a seed's bill has none.
pub type Bill { pub readonly lines: List<Line>, pub readonly own_lines: Size = 0 }
  // The last line is a penny box of matches, and the rest come to nineteen and elevenpence.
  claim @lines.size >= 2 and @lines[@lines.size - 1] == Line { item: :stocked(:matches), price: 1 }
  claim total(@lines[..@lines.size - 1]) == 19 * 12 + 11
  // No price is bent out of its ware's range to make the sum come right.
  claim every line in @lines { is_believable(line) }
  claim every line in @lines {
    if line.item == :stocked(:sweets) { line.price <= 12 }
  }

  claim @lines.size <= 240

// A visitor may name any price, but the shop's are in their ranges.
spec fn is_believable(line: Line) -> Bool {
  if line.item is :stocked(ware) { ware.low <= line.price <= ware.high } else { true }
}

pub fn total(lines: [Line]) -> Int { lines.sum(line => Int(line.price)) }

// Says whether so many lines make up an order that Mrs Pym goes on to add to.
pub fn Bill.is_ruled_off_after(self, count: Int) -> Bool {
  0 < count and count == @own_lines and count < @lines.size - 1
}

// The running total reaches a pound with the last line, and not before.
pub proof fn Bill.stays_short(self, count: Size) {
  require count <= @lines.size
  claim if count < @lines.size {
    total(@lines[..count]) < 240
  } else {
    total(@lines[..count]) == 240
  }
}

pub fn Bill.new(seed: Int) -> Bill {
  claim terminates
  claim never panics

  // It opens with tea, bacon and candles, and repeats no ware.
  spec items = result.lines.map(line => line.item)
  claim items.size > 3 and items[..3] == [Item.stocked(:tea), :stocked(:bacon), :stocked(:candles)]
  claim result.own_lines == 0 and every item in items { item is :stocked(_) }
  claim every ware: Ware { items.count_of(:stocked(ware)) <= 1 }

  var rng = random.new(seed)
  basket = fill_basket(edit rng)
  var lines = price_up(basket, penny_short, edit rng)
  lines.push(Line { item: :stocked(:matches), price: 1 })
  Bill { lines }
}

pub fn Bill.for_order(order: Order) -> Bill {
  claim terminates
  claim never panics

  // It opens with the visitor's lines, exactly as they were ordered.
  spec count = order.purchases.size
  claim result.own_lines == count and count < result.lines.size <= 27
  claim every at, purchase in order.purchases {
    result.lines[at] == Line { item: :ordered(purchase.name), price: purchase.price }
  }

  // Mrs Pym buys from the shop, and takes nothing twice or that the visitor has, unless it's
  // sweets.
  spec additions = result.lines[count..result.lines.size - 1].map(line => line.item)
  claim every item in additions { item is :stocked(_) and item != :stocked(:matches) }
  claim every ware: Ware { additions.count_of(:stocked(ware)) <= 1 }
  claim every ware: Ware {
    if ware != :sweets and is_named(ware, order.purchases) { not additions.has(:stocked(ware)) }
  }

  // With the box ticked, she takes no meat or fish.
  claim if order.is_meatless {
    every item in additions { item is not :stocked(:bacon | :ham | :salmon | :sardines) }
  }

  // Any sweets come last.
  claim every at in 0..additions.size - 1 { additions[at] != :stocked(:sweets) }

  var lines =
    order.purchases.map(purchase => Line { item: :ordered(purchase.name), price: purchase.price })

  // This step makes the proof of the total much quicker.
  prove total(lines) == cost(order.purchases)

  // The shortfall is the seed, so the same order and tick always get the same additions.
  shortfall = penny_short - cost(order.purchases)
  var rng = random.new(shortfall)
  basket = top_up(shortfall, shelves_for(order.purchases, order.is_meatless), edit rng)
  lines.append(price_up(basket, shortfall, edit rng))
  lines.push(Line { item: :stocked(:matches), price: 1 })
  prove lines[order.purchases.size..lines.size - 1].map(line => line.item)
    == basket.map(ware => Item.stocked(ware))
  prove every ware in basket { ware == :sweets or not is_named(ware, order.purchases) }
  prove every ware in basket { not (order.is_meatless and ware.is_meat_or_fish()) }
  Bill { lines, own_lines: order.purchases.size }
}

// Draws each price from those that leave the rest of the basket able to make up the difference.
fn price_up(basket: [Ware], sum: Int, edit rng: Rng) -> List<Line> {
  proved require cheapest(basket) <= sum <= dearest(basket)
  claim total(result) == sum
  claim result.map(line => line.item) == basket.map(ware => Item.stocked(ware))
  claim every line in result { is_believable(line) }

  var lines = List<Line>()
  for at, ware in basket {
    invariant cheapest(basket[at..]) <= sum - total(lines) <= dearest(basket[at..])

    left = sum - total(lines)
    rest = basket[at + 1..]
    price = rng.between(max(ware.low, left - dearest(rest)), min(ware.high, left - cheapest(rest)))
    lines.push(Line { item: :stocked(ware), price })
  }

  lines
}
