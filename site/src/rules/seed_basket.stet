// Chooses the wares on a seed's bill.
import random { Rng }
import ./money { pence_per_pound, penny_short }
import ./shelves { cheapest, dearest, ration, shelves }
import ./wares { Ware }

// A basket is full once it costs this much at its lowest prices. Every price can rise by a quarter,
// so a full basket can always be priced up to a penny short of a pound.
const full_basket = pence_per_pound * 4 / 5

const staples: List<Ware> = [:tea, :bacon, :candles]
const sundries = shelves.filter(ware => not staples.has(ware))

// The shelf can't run out before the basket is full.
expect cheapest(staples) + cheapest(sundries) >= full_basket

pub fn fill_basket(edit rng: Rng) -> List<Ware> {
  claim cheapest(result) <= penny_short <= dearest(result)
  claim result.size >= 3 and result[..3] == staples
  claim every ware: Ware { result.count_of(ware) <= ration(ware) }

  var basket = staples, shelf = copy sundries
  while cheapest(basket) < full_basket {
    invariant cheapest(basket) <= penny_short and dearest(basket) * 4 >= cheapest(basket) * 5
    invariant cheapest(basket) + cheapest(shelf) >= full_basket
    invariant every ware: Ware { basket.count_of(ware) + shelf.count_of(ware) <= ration(ware) }

    basket.push(shelf.remove(rng.below(shelf.size)))
  }

  basket
}
