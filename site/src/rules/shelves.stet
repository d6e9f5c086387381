// The wares that can go in a basket, and what a basket can be priced at.
import ./wares { Ware }

// Sweets and matches are kept at the till.
pub const shelves = Ware.all.filter(ware => ware != :sweets and ware != :matches)

// A basket may have this many of a ware from the shelves.
pub spec fn ration(ware: Ware) -> Int {
  if ware is :sweets | :matches { 0 } else { 1 }
}

pub fn cheapest(wares: [Ware]) -> Int { wares.sum(ware => Int(ware.low)) }

pub fn dearest(wares: [Ware]) -> Int { wares.sum(ware => Int(ware.high)) }
