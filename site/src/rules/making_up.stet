// Chooses the wares with which Mrs Pym makes a visitor's order up to 19s 11d.
import random { Rng }
import ./item { ware_named }
import ./money { penny_short }
import ./purchase { Purchase, cost }
import ./shelves { cheapest, dearest, ration, shelves }
import ./wares { Ware }

const meatless_shelves = shelves.filter(ware => not ware.is_meat_or_fish())

pub spec fn is_named(ware: Ware, purchases: [Purchase]) -> Bool {
  any purchase in purchases { ware_named(purchase.name) == ware }
}

// Returns the most that Mrs Pym can spend without meat or fish, after these purchases.
pub fn most_without_meat(purchases: [Purchase]) -> Int {
  // That's a shilling's worth of sweets, and every ware that she may have at its highest price.
  spec allowed = Ware.all.filter(
    ware => ware is not :sweets | :matches
      and not ware.is_meat_or_fish()
      and not is_named(ware, purchases)
  )
  claim result == 12 + allowed.sum(ware => Int(ware.high))

  shelf = shelves_without(purchases, meatless_shelves)
  prove every ware: Ware { shelf.count_of(ware) == allowed.count_of(ware) }
  proof permutation_sum(shelf, allowed, ware => Int(ware.high))
  dearest(shelf) + Ware.sweets.high
}

// Returns what Mrs Pym may choose from, which with sweets is enough to make the order up.
pub fn shelves_for(purchases: [Purchase], is_meatless: Bool) -> List<Ware> {
  proved require 1 <= purchases.size <= 10
  proved require if is_meatless {
    cost(purchases) + most_without_meat(purchases) >= penny_short
  }

  claim is_stocked(result, 10) and cost(purchases) + dearest(result) + 12 >= penny_short
  claim every ware: Ware {
    result.count_of(ware) <= if is_named(ware, purchases) { 0 } else { ration(ware) }
  }

  claim every ware: Ware {
    if is_meatless and ware.is_meat_or_fish() { result.count_of(ware) == 0 }
  }

  if is_meatless { return shelves_without(purchases, meatless_shelves) }
  shelf = shelves_without(purchases, shelves)
  prove dearest(shelf) >= modest_worth(shelf)
  shelf
}

// Takes the wares that a visitor has named off a shelf.
fn shelves_without(purchases: [Purchase], stock: [Ware]) -> List<Ware> {
  proved require is_stocked(stock, 0) and every ware: Ware { stock.count_of(ware) <= 1 }
  claim is_stocked(result, purchases.size)
  claim modest_worth(result) >= modest_worth(stock) - modest_price * purchases.size
  claim every ware: Ware {
    result.count_of(ware) == if is_named(ware, purchases) { 0 } else { stock.count_of(ware) }
  }

  var shelf: List<Ware> = stock
  for done, purchase in purchases {
    invariant is_stocked(shelf, done)
      and modest_worth(shelf) >= modest_worth(stock) - modest_price * done
    invariant every ware: Ware {
      shelf.count_of(ware)
        == if is_named(ware, purchases[..done]) { 0 } else { stock.count_of(ware) }
    }

    if ware_named(purchase.name) is some(ware) and shelf.find(ware) is some(at) {
      _ = shelf.remove(at)
    }
  }

  shelf
}

// Mrs Pym takes whatever she can afford, until her basket can be priced up to the shortfall.
pub fn top_up(shortfall: Int, take shelf: List<Ware>, edit rng: Rng) -> List<Ware> {
  proved require 0 <= shortfall < penny_short and is_stocked(shelf, 10)
  proved require shortfall <= dearest(shelf) + 12
  proved require every ware: Ware { shelf.count_of(ware) <= ration(ware) }
  claim cheapest(result) <= shortfall <= dearest(result) and result.size <= 16
  claim every ware: Ware {
    result.count_of(ware) <= if ware == :sweets { 1 } else { (old shelf).count_of(ware) }
  }

  claim every at in 0..result.size - 1 { result[at] != :sweets }

  rng.shuffle(edit shelf)
  var basket = List<Ware>()
  while dearest(basket) < shortfall {
    invariant every ware: Ware {
      basket.count_of(ware) + shelf.count_of(ware) == (old shelf).count_of(ware)
    }

    invariant shortfall <= dearest(basket) + dearest(shelf) + 12
    invariant basket.size <= 16
      and dearest(basket) >= par * basket.size - whole_thrift + thrift(shelf)

    // Every price can rise. So each ware that she takes leaves her able to afford a dearer one, for
    // as long as more than a shilling is wanting.
    invariant cheapest(basket) <= shortfall
      and dearest(basket) >= cheapest(basket) + least_rise * basket.size
    invariant within(first_budget, shelf) >= within_first_budget - 10 - basket.size
      and within(second_budget, shelf) >= within_second_budget - 10 - basket.size
    decreases shelf.size

    left = shortfall - cheapest(basket)
    at = shelf.find_where(ware => ware.low <= left) else {
      prove shelf.size == 0 or left < budget_for_anything
      prove left < first_budget or within(first_budget, shelf) == 0
      prove left < second_budget or within(second_budget, shelf) == 0
      prove shortfall - dearest(basket) <= 12
      prove not basket.has(:sweets)
      basket.push(:sweets)
      return basket
    }

    basket.push(shelf.remove(at))
  }

  prove not basket.has(:sweets)
  basket
}

// The rest of this file is only for the proofs, which show that Mrs Pym can make up any order, in
// 16 lines at most, whichever ten wares the visitor has named.
//
// The figures that depend on prices are worked out from wares.stet, so change a price there and run
// `stet prove`. If that fails, the comments below say what the shop has run short of.

// She turns to sweets when she can afford nothing else, and they cover a shilling at most. So she
// has to find a ware for as long as more than that is wanting. For her first ware, that may leave
// her only 13d to spend. Each one in her basket can rise in price by 3d or more, so she has at
// least 16d for her second, and by her sixth she can afford anything.
const least_rise = shelves.map(ware => ware.high - ware.low).min() else panic("no wares")
const first_budget = Int(Ware.sweets.high) + 1
const second_budget = first_budget + least_rise
const budget_for_anything = shelves.map(ware => Int(ware.low)).max() else panic("no wares")

// So after ten wares have gone, there has to be one left within the first budget, and five within
// the second. The meatless shelves have fewest, with 11 and 16 to begin with.
const within_first_budget = meatless_shelves.count(ware => ware.low <= first_budget)
const within_second_budget = meatless_shelves.count(ware => ware.low <= second_budget)

// Counts the wares that can be had for so many pence.
spec fn within(pence: Int, wares: [Ware]) -> Int { wares.count(ware => ware.low <= pence) }

// Any 16 wares have to be able to fill a bill. They're worth at least 16 times `par`, less all that
// the shop's wares fall short of it, which is 106d. That makes 246d. `par` was chosen by hand, and
// does best at about the 16th lowest of the wares' highest prices.
const par = 22
const whole_thrift = shelves.sum(ware => max(0, par - Int(ware.high)))

spec fn thrift(wares: [Ware]) -> Int { wares.sum(ware => max(0, par - Int(ware.high))) }

// Even the ten dearest wares have to be spared. If none is counted at over `modest_price`, ten take
// away ten times that at most. It was chosen by hand, and does best at about the tenth dearest.
const modest_price = 23

spec fn modest_worth(wares: [Ware]) -> Int { wares.sum(ware => min(Int(ware.high), modest_price)) }

// This is the least that's left when so many wares have gone from the shelves.
spec fn is_stocked(shelf: [Ware], gone: Int) -> Bool {
  within(first_budget, shelf) >= within_first_budget - gone
    and within(second_budget, shelf) >= within_second_budget - gone
    and thrift(shelf) <= whole_thrift
}
