// Chooses the wares with which Mrs Pym makes a visitor's order up to 19s 11d.
import random { Rng }
import ./item { ware_named }
import ./money { penny_short }
import ./purchase { Purchase, cost }
import ./shelves { cheapest, dearest, ration, shelves }
import ./wares { Ware }

const meatless_shelves = shelves.filter(ware => not ware.is_meat_or_fish())

pub spec fn is_named(ware: Ware, purchases: [Purchase]) -> Bool {
  any purchase in purchases { ware_named(purchase.name) == ware }
}

// Returns the most that Mrs Pym can spend without meat or fish, after these purchases.
pub fn most_without_meat(purchases: [Purchase]) -> Int {
  // That's a shilling's worth of sweets, and every ware that she may have at its highest price.
  spec allowed = Ware.all.filter(
    ware => ware is not :sweets | :matches
      and not ware.is_meat_or_fish()
      and not is_named(ware, purchases)
  )
  claim result == 12 + allowed.sum(ware => Int(ware.high))

  shelf = shelves_without(purchases, meatless_shelves)
  prove every ware: Ware { shelf.count_of(ware) == allowed.count_of(ware) }
  proof permutation_sum(shelf, allowed, ware => Int(ware.high))
  dearest(shelf) + Ware.sweets.high
}

// Returns what Mrs Pym may choose from, which with sweets is enough to make the order up.
pub fn shelves_for(purchases: [Purchase], is_meatless: Bool) -> List<Ware> {
  proved require 1 <= purchases.size <= 10
  proved require if is_meatless {
    cost(purchases) + most_without_meat(purchases) >= penny_short
  }

  claim is_stocked(result, 10) and cost(purchases) + dearest(result) + 12 >= penny_short
  claim every ware: Ware {
    result.count_of(ware) <= if is_named(ware, purchases) { 0 } else { ration(ware) }
  }

  claim every ware: Ware {
    if is_meatless and ware.is_meat_or_fish() { result.count_of(ware) == 0 }
  }

  if is_meatless { return shelves_without(purchases, meatless_shelves) }
  shelf = shelves_without(purchases, shelves)
  prove dearest(shelf) >= modest_worth(shelf)
  shelf
}

// Takes the wares that a visitor has named off a shelf.
fn shelves_without(purchases: [Purchase], stock: [Ware]) -> List<Ware> {
  proved require is_stocked(stock, 0) and every ware: Ware { stock.count_of(ware) <= 1 }
  claim is_stocked(result, purchases.size)
  claim modest_worth(result) >= modest_worth(stock) - 23 * purchases.size
  claim every ware: Ware {
    result.count_of(ware) == if is_named(ware, purchases) { 0 } else { stock.count_of(ware) }
  }

  var shelf: List<Ware> = stock
  for done, purchase in purchases {
    invariant is_stocked(shelf, done) and modest_worth(shelf) >= modest_worth(stock) - 23 * done
    invariant every ware: Ware {
      shelf.count_of(ware)
        == if is_named(ware, purchases[..done]) { 0 } else { stock.count_of(ware) }
    }

    if ware_named(purchase.name) is some(ware) and shelf.find(ware) is some(at) {
      _ = shelf.remove(at)
    }
  }

  shelf
}

// Mrs Pym takes whatever she can afford, until her basket can be priced up to the shortfall.
pub fn top_up(shortfall: Int, take shelf: List<Ware>, edit rng: Rng) -> List<Ware> {
  proved require 0 <= shortfall < penny_short and is_stocked(shelf, 10)
  proved require shortfall <= dearest(shelf) + 12
  proved require every ware: Ware { shelf.count_of(ware) <= ration(ware) }
  claim cheapest(result) <= shortfall <= dearest(result) and result.size <= 16
  claim every ware: Ware {
    result.count_of(ware) <= if ware == :sweets { 1 } else { (old shelf).count_of(ware) }
  }

  claim every at in 0..result.size - 1 { result[at] != :sweets }

  rng.shuffle(edit shelf)
  var basket = List<Ware>()
  while dearest(basket) < shortfall {
    invariant every ware: Ware {
      basket.count_of(ware) + shelf.count_of(ware) == (old shelf).count_of(ware)
    }

    invariant shortfall <= dearest(basket) + dearest(shelf) + 12
    invariant basket.size <= 16 and dearest(basket) >= 22 * basket.size - 106 + thrift(shelf)

    // Every price can rise by threepence. So each ware that she takes leaves her able to afford a
    // dearer one, for as long as more than a shilling is wanting.
    invariant cheapest(basket) <= shortfall
      and dearest(basket) >= cheapest(basket) + 3 * basket.size
    invariant within(13, shelf) >= 1 - basket.size and within(15, shelf) >= 6 - basket.size
    decreases shelf.size

    left = shortfall - cheapest(basket)
    at = shelf.find_where(ware => ware.low <= left) else {
      prove shelf.size == 0 or left < 26
      prove left < 13 or within(13, shelf) == 0
      prove left < 15 or within(15, shelf) == 0
      prove shortfall - dearest(basket) <= 12
      prove not basket.has(:sweets)
      basket.push(:sweets)
      return basket
    }

    basket.push(shelf.remove(at))
  }

  prove not basket.has(:sweets)
  basket
}

// Counts the wares that can be had for so many pence.
spec fn within(pence: Int, wares: [Ware]) -> Int { wares.count(ware => ware.low <= pence) }

// Counting no ware at over 23d is what shows that even the ten dearest can be spared.
spec fn modest_worth(wares: [Ware]) -> Int { wares.sum(ware => min(Int(ware.high), 23)) }

// The less that wares fall short of 22d, the fewer of them it takes to fill a bill.
spec fn thrift(wares: [Ware]) -> Int { wares.sum(ware => max(0, 22 - Int(ware.high))) }

// This is the least that's left when so many wares have gone from the shelves.
spec fn is_stocked(shelf: [Ware], gone: Int) -> Bool {
  within(13, shelf) >= 11 - gone and within(15, shelf) >= 16 - gone and thrift(shelf) <= 106
}
