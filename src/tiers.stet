// What the sizes and counts of the stock rule out, before any search.
part proofs/tiers

import ./sizes { PackSize, packs_to_hold }
import ./stock { Bin }
import ./ways { amount_in, are_in_order, fits, holds, is_held }

// What's known of one bin and those before it.
pub type Tier {
  divisor: PackSize,  // divides every size that's in stock
  // A few loose screws bring the divisor down to 1, and yet most amounts can't be made. So every
  // amount is also known to be no more than `loose` above a multiple of `step`.
  step: PackSize,
  loose: i128,
  // It never helps to put back more packs than this. So much would be left to the smaller sizes
  // that some could be *traded* for fewer of this one, as 3 x 6 is for 2 x 9.
  pub readonly depth: i128,
}

pub spec fn is_tier(bins: [Bin], at: Int, tier: Tier) -> Bool {
  divides_stock(bins, at + 1, tier.divisor)
    and divides_unlimited(bins, at + 1, tier.step)
    and tier.loose == most_loose(bins, at + 1, tier.step)
    and is_depth(bins, at, tier.depth)
}

pub spec fn are_tiers(bins: [Bin], tiers: [Tier]) -> Bool {
  tiers.size == bins.size and every at, tier in tiers { is_tier(bins, at, tier) }
}

pub spec fn is_depth(bins: [Bin], at: Int, depth: Int) -> Bool {
  0 <= at < bins.size
    and depth >= 0
    and depth * bins[at].size >= most_untraded(bins, at, bins[at].size)
}

pub spec fn ceiling_of(tier: Tier, room: Int) -> Int {
  most = min(room, room - room % tier.step + tier.loose)
  most - most % tier.divisor
}

pub fn tiers_of(bins: [Bin]) -> List<Tier> {
  proved require are_in_order(bins)
  claim are_tiers(bins, result)

  List.filled_by(bins.size, at => tier_of(bins, at))
}

fn tier_of(bins: [Bin], at: Size) -> Tier {
  proved require are_in_order(bins), at < bins.size
  claim is_tier(bins, at, result)

  size = bins[at].size
  var untraded: i128 = 0
  for bin in bins[..at] { untraded += bin.up_to(size / size.gcd(bin.size)) * bin.size }

  // The step leaves out any bin that holds less than one pack of this size.
  var step = bins[..at + 1].last_where(bin => bin.has(1))?.size else size
  for done, bin in bins[..at + 1] {
    invariant divides_unlimited(bins, done, step)

    if bin.count is not some(held) or held * bin.size >= size { step = step.gcd(bin.size) }
  }

  var divisor = step, loose: i128 = 0
  for done, bin in bins[..at + 1] {
    invariant step % divisor == 0 and divides_stock(bins, done, divisor)
    invariant loose == most_loose(bins, done, step)

    if bin.count is some(held) and held > 0 and bin.size % step > 0 {
      divisor = divisor.gcd(bin.size)
      loose += held * (bin.size % step)
    }
  }

  Tier { divisor, step, loose, depth: packs_to_hold(untraded, size) }
}

// Rounds a room down past the amounts that the sizes' divisors rule out.
pub fn Tier.ceiling(self, room: i128) -> i128 {
  most = min(room, room - room % @step + @loose)
  most - most % @divisor
}
