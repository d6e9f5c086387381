// Makes the shopping list for a seed, or for a visitor's order.
import random { Rng }
import ./item { Item, ware_named }
import ./money { Price, pence_per_pound }
import ./order { Order, Purchase, cost }
import ./wares { Ware }

const penny_short = pence_per_pound - 1

// A basket is full once it costs this much at its lowest prices. Every price can rise by a quarter,
// so a full basket can always be priced up to a penny short of a pound.
const full_basket = pence_per_pound * 4 / 5

const staples: List<Ware> = [:tea, :bacon, :candles]

// Sweets and matches are kept at the till.
const shelves = Ware.all.filter(ware => ware != :sweets and ware != :matches)
const meatless_shelves = shelves.filter(ware => not ware.is_meat_or_fish())
const sundries = shelves.filter(ware => not staples.has(ware))

pub data Line { item: Item, price: Price }

// It opens with `own_lines` from a visitor's order, of which a seed's bill has none.
pub type Bill { pub readonly lines: List<Line>, pub readonly own_lines: Size = 0 }
  // The last line is a penny box of matches, and the rest come to nineteen and elevenpence.
  claim @lines.size >= 2 and @lines[@lines.size - 1] == Line { item: :stocked(:matches), price: 1 }
  claim total(@lines[..@lines.size - 1]) == 19 * 12 + 11
  // No price is bent out of its ware's range to make the sum come right.
  claim every line in @lines { is_believable(line) }
  claim every line in @lines {
    if line.item == :stocked(:sweets) { line.price <= 12 }
  }

  claim @lines.size <= 240

// A visitor may name any price, but the shop's are in their ranges.
spec fn is_believable(line: Line) -> Bool {
  if line.item is :stocked(ware) { ware.low <= line.price <= ware.high } else { true }
}

pub fn Bill.new(seed: Int) -> Bill {
  claim terminates
  claim never panics

  // It opens with tea, bacon and candles, and repeats no ware.
  spec items = result.lines.map(line => line.item)
  claim items.size > 3 and items[..3] == [Item.stocked(:tea), :stocked(:bacon), :stocked(:candles)]
  claim result.own_lines == 0 and every item in items { item is :stocked(_) }
  claim every ware: Ware { items.count_of(:stocked(ware)) <= 1 }

  var rng = random.new(seed)
  basket = fill_basket(edit rng)
  var lines = price_up(basket, penny_short, edit rng)
  lines.push(Line { item: :stocked(:matches), price: 1 })
  Bill { lines }
}

pub fn Bill.for_order(order: Order) -> Bill {
  claim terminates
  claim never panics

  // It opens with the visitor's lines, exactly as they were ordered.
  spec count = order.purchases.size
  claim result.own_lines == count and count < result.lines.size <= 27
  claim every at, purchase in order.purchases {
    result.lines[at] == Line { item: :ordered(purchase.name), price: purchase.price }
  }

  // Mrs Pym buys from the shop, and takes nothing twice or that the visitor has, unless it's
  // sweets.
  spec additions = result.lines[count..result.lines.size - 1].map(line => line.item)
  claim every item in additions { item is :stocked(_) and item != :stocked(:matches) }
  claim every ware: Ware { additions.count_of(:stocked(ware)) <= 1 }
  claim every ware: Ware {
    if ware != :sweets and is_named(ware, order.purchases) { not additions.has(:stocked(ware)) }
  }

  // With the box ticked, she takes no meat or fish.
  claim if order.is_meatless {
    every item in additions { item is not :stocked(:bacon | :ham | :salmon | :sardines) }
  }

  // Any sweets come last.
  claim every at in 0..additions.size - 1 { additions[at] != :stocked(:sweets) }

  var lines =
    order.purchases.map(purchase => Line { item: :ordered(purchase.name), price: purchase.price })

  // The shortfall is the seed, so the same order and tick always get the same additions.
  shortfall = penny_short - cost(order.purchases)
  var rng = random.new(shortfall)
  basket = top_up(shortfall, shelves_for(order), edit rng)
  lines.append(price_up(basket, shortfall, edit rng))
  lines.push(Line { item: :stocked(:matches), price: 1 })
  prove lines[order.purchases.size..lines.size - 1].map(line => line.item)
    == basket.map(ware => Item.stocked(ware))
  prove every ware in basket { ware == :sweets or not is_named(ware, order.purchases) }
  prove every ware in basket { not (order.is_meatless and ware.is_meat_or_fish()) }
  Bill { lines, own_lines: order.purchases.size }
}

// Returns the most that Mrs Pym can spend without meat or fish, after these purchases.
pub fn most_without_meat(purchases: [Purchase]) -> Int {
  // That's a shilling's worth of sweets, and every ware that she may have at its highest price.
  spec allowed = Ware.all.filter(
    ware => ware is not :sweets | :matches
      and not ware.is_meat_or_fish()
      and not is_named(ware, purchases)
  )
  claim result == 12 + allowed.sum(ware => Int(ware.high))

  shelf = shelves_without(purchases, meatless_shelves)
  prove every ware: Ware { shelf.count_of(ware) == allowed.count_of(ware) }
  proof permutation_sum(shelf, allowed, ware => Int(ware.high))
  dearest(shelf) + Ware.sweets.high
}

// Says whether so many lines make up an order that Mrs Pym goes on to add to.
pub fn Bill.is_ruled_off_after(self, count: Int) -> Bool {
  0 < count and count == @own_lines and count < @lines.size - 1
}

pub fn total(lines: [Line]) -> Int { lines.sum(line => Int(line.price)) }

// The running total reaches a pound with the last line, and not before.
pub proof fn Bill.stays_short(self, count: Size) {
  require count <= @lines.size
  claim if count < @lines.size {
    total(@lines[..count]) < 240
  } else {
    total(@lines[..count]) == 240
  }
}

fn cheapest(wares: [Ware]) -> Int { wares.sum(ware => Int(ware.low)) }

fn dearest(wares: [Ware]) -> Int { wares.sum(ware => Int(ware.high)) }

// A basket may have this many of a ware from the shelves.
spec fn ration(ware: Ware) -> Int {
  if ware is :sweets | :matches { 0 } else { 1 }
}

fn fill_basket(edit rng: Rng) -> List<Ware> {
  claim cheapest(result) <= penny_short <= dearest(result)
  claim result.size >= 3 and result[..3] == staples
  claim every ware: Ware { result.count_of(ware) <= ration(ware) }

  var basket = staples, shelf = copy sundries
  while cheapest(basket) < full_basket {
    invariant cheapest(basket) <= penny_short and dearest(basket) * 4 >= cheapest(basket) * 5
    invariant cheapest(basket) + cheapest(shelf) >= full_basket
    invariant every ware: Ware { basket.count_of(ware) + shelf.count_of(ware) <= ration(ware) }

    basket.push(shelf.remove(rng.below(shelf.size)))
  }

  basket
}

spec fn is_named(ware: Ware, purchases: [Purchase]) -> Bool {
  any purchase in purchases { ware_named(purchase.name) == ware }
}

// Counts the wares that can be had for so many pence.
spec fn within(pence: Int, wares: [Ware]) -> Int { wares.count(ware => ware.low <= pence) }

// Counting no ware at over 23d is what shows that even the ten dearest can be spared.
spec fn modest_worth(wares: [Ware]) -> Int { wares.sum(ware => min(Int(ware.high), 23)) }

// The less that wares fall short of 22d, the fewer of them it takes to fill a bill.
spec fn thrift(wares: [Ware]) -> Int { wares.sum(ware => max(0, 22 - Int(ware.high))) }

// This is the least that's left when so many wares have gone from the shelves.
spec fn is_stocked(shelf: [Ware], gone: Int) -> Bool {
  within(13, shelf) >= 11 - gone and within(15, shelf) >= 16 - gone and thrift(shelf) <= 106
}

// Returns what Mrs Pym may choose from, which with sweets is enough to make the order up.
fn shelves_for(order: Order) -> List<Ware> {
  claim is_stocked(result, 10) and cost(order.purchases) + dearest(result) + 12 >= penny_short
  claim every ware: Ware {
    result.count_of(ware) <= if is_named(ware, order.purchases) { 0 } else { ration(ware) }
  }

  claim every ware: Ware {
    if order.is_meatless and ware.is_meat_or_fish() { result.count_of(ware) == 0 }
  }

  if order.is_meatless { return shelves_without(order.purchases, meatless_shelves) }
  shelf = shelves_without(order.purchases, shelves)
  prove dearest(shelf) >= modest_worth(shelf)
  shelf
}

// Takes the wares that a visitor has named off a shelf.
fn shelves_without(purchases: [Purchase], stock: [Ware]) -> List<Ware> {
  proved require is_stocked(stock, 0) and every ware: Ware { stock.count_of(ware) <= 1 }
  claim is_stocked(result, purchases.size)
  claim modest_worth(result) >= modest_worth(stock) - 23 * purchases.size
  claim every ware: Ware {
    result.count_of(ware) == if is_named(ware, purchases) { 0 } else { stock.count_of(ware) }
  }

  var shelf: List<Ware> = stock
  for done, purchase in purchases {
    invariant is_stocked(shelf, done) and modest_worth(shelf) >= modest_worth(stock) - 23 * done
    invariant every ware: Ware {
      shelf.count_of(ware)
        == if is_named(ware, purchases[..done]) { 0 } else { stock.count_of(ware) }
    }

    if ware_named(purchase.name) is some(ware) and shelf.find(ware) is some(at) {
      _ = shelf.remove(at)
    }
  }

  shelf
}

// Mrs Pym takes whatever she can afford, until her basket can be priced up to the shortfall.
fn top_up(shortfall: Int, take shelf: List<Ware>, edit rng: Rng) -> List<Ware> {
  proved require 0 <= shortfall < penny_short and is_stocked(shelf, 10)
  proved require shortfall <= dearest(shelf) + 12
  proved require every ware: Ware { shelf.count_of(ware) <= ration(ware) }
  claim cheapest(result) <= shortfall <= dearest(result) and result.size <= 16
  claim every ware: Ware {
    result.count_of(ware) <= if ware == :sweets { 1 } else { (old shelf).count_of(ware) }
  }

  claim every at in 0..result.size - 1 { result[at] != :sweets }

  rng.shuffle(edit shelf)
  var basket = List<Ware>()
  while dearest(basket) < shortfall {
    invariant every ware: Ware {
      basket.count_of(ware) + shelf.count_of(ware) == (old shelf).count_of(ware)
    }

    invariant shortfall <= dearest(basket) + dearest(shelf) + 12
    invariant basket.size <= 16 and dearest(basket) >= 22 * basket.size - 106 + thrift(shelf)

    // Every price can rise by threepence. So each ware that she takes leaves her able to afford a
    // dearer one, for as long as more than a shilling is wanting.
    invariant cheapest(basket) <= shortfall
      and dearest(basket) >= cheapest(basket) + 3 * basket.size
    invariant within(13, shelf) >= 1 - basket.size and within(15, shelf) >= 6 - basket.size
    decreases shelf.size

    left = shortfall - cheapest(basket)
    at = shelf.find_where(ware => ware.low <= left) else {
      prove shelf.size == 0 or left < 26
      prove left < 13 or within(13, shelf) == 0
      prove left < 15 or within(15, shelf) == 0
      prove shortfall - dearest(basket) <= 12
      prove not basket.has(:sweets)
      basket.push(:sweets)
      return basket
    }

    basket.push(shelf.remove(at))
  }

  prove not basket.has(:sweets)
  basket
}

// Draws each price from those that leave the rest of the basket able to make up the difference.
fn price_up(basket: [Ware], sum: Int, edit rng: Rng) -> List<Line> {
  proved require cheapest(basket) <= sum <= dearest(basket)
  claim total(result) == sum
  claim result.map(line => line.item) == basket.map(ware => Item.stocked(ware))
  claim every line in result { is_believable(line) }

  var lines = List<Line>()
  for at, ware in basket {
    invariant cheapest(basket[at..]) <= sum - total(lines) <= dearest(basket[at..])

    left = sum - total(lines)
    rest = basket[at + 1..]
    price = rng.between(max(ware.low, left - dearest(rest)), min(ware.high, left - cheapest(rest)))
    lines.push(Line { item: :stocked(ware), price })
  }

  lines
}
