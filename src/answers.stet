// What an order is told, with or without stock.
import big { Nat }
import ./sizes { PackSize }

pub data Packs { size: PackSize, count: Nat }

pub type Answer =
  | filled(List<Packs>)    // how many of each size, smallest first
  | impossible(Offer)      // no combination of the sizes makes the order
  | short_of_stock(Offer)  // some do, but none from the stock that remains

// The nearest amounts that can be filled. Each is none if there's nothing on that side.
pub data Offer { below: Nat?, above: Nat? }

// Taking no packs always makes 0, but that's never offered.
pub fn Offer.new(take below: Nat, take above: Nat?) -> Offer {
  Offer { below: if below.is_zero() { none } else { below }, above }
}

// The amount that's offered below, or 0 if there's none.
pub spec fn amount_below(offer: Offer) -> Int {
  if offer.below is some(below) { below.value() } else { 0 }
}

pub spec fn never_offers_zero(offer: Offer) -> Bool {
  offer.below is not some(below) or below.value() > 0
}

pub spec fn number_of_packs(packs: [Packs]) -> Int {
  packs.sum(some_packs => some_packs.count.value())
}
