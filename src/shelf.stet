// Finds the best packs that the stock has for an amount.
//
// A table of remainders takes every size as endless, and the stock changes with each order. So this
// searches instead. It tries each count of the largest size, from the most down, and fills the rest
// from the smaller sizes in the same way. It stops as soon as no lower count could do better.
import big { Nat }
import ./naturals { divide, int, nat, wide_int, wide_nat }
import ./orders { Packs }
import ./sizes { PackSize }
import ./stock { Bin, Count }

// What some packs add up to. A few full bins of large sizes hold more than an Int does.
data Score { amount: i128, packs: i128 }

// How many packs to take from each bin.
data Pick { counts: List<i128>, score: Score }

// What the search knows of one bin and those before it.
data Tier {
  divisor: PackSize,   // divides every size that's in stock
  smallest: PackSize,  // no size that's in stock is smaller
  // Enough packs of a smaller size can be *traded* for fewer of this one, as 3 x 6 is for 2 x 9.
  untraded: i128,      // the most that smaller packs can hold without allowing a trade
  largest_trade: Int,  // the most packs of this size that one trade takes
}

pub type Shelf { pub readonly bins: List<Bin>, tiers: List<Tier> }

// The bins have to be in order, smallest first.
pub fn Shelf.new(bins: [Bin]) -> Shelf { Shelf { bins, tiers: tiers_of(bins) } }

// Takes some packs from each bin.
pub fn Shelf.remove(edit self, packs: [Packs]) {
  @bins = List.filled_by(@bins.size, at => Bin {
    size: @bins[at].size,
    count: @bins[at].count.map(held => Count(held - int(packs[at].count))),
  })

  @tiers = tiers_of(@bins)
}

fn tiers_of(bins: [Bin]) -> List<Tier> { List.filled_by(bins.size, at => tier_of(bins, at)) }

fn tier_of(bins: [Bin], at: Size) -> Tier {
  size = bins[at].size
  smallest = bins[..at].first_where(bin => bin.has(1))?.size else size
  var divisor = if bins[at].has(1) { size } else { smallest }
  var untraded: i128 = 0, largest_trade = 0
  for bin in bins[..at] {
    if bin.has(1) { divisor = divisor.gcd(bin.size) }
    common = size.gcd(bin.size)
    untraded += bin.up_to(size / common - 1) * bin.size
    if bin.has(size / common) { largest_trade = max(largest_trade, bin.size / common) }
  }

  Tier { divisor, smallest, untraded, largest_trade }
}

fn Score.beats(self, other: Score) -> Bool {
  @amount > other.amount or @amount == other.amount and @packs < other.packs
}

fn Score.plus(self, count: i128, size: PackSize) -> Score {
  Score { amount: @amount + count * size, packs: @packs + count }
}

// How many packs of each size, smallest first, and what they add up to.
pub data Selection { packs: List<Packs>, amount: Nat }

// Returns the packs that come nearest to `room` without going over. Of those it returns the fewest,
// and then the most of the largest size, of the next largest, and so on.
pub fn Shelf.best_within(self, room: Nat) -> Selection {
  at = @bins.find_last_where(bin => bin.count is none) else {
    everything = wide_nat(total_held(@bins))
    return @best_within_int(wide_int(if room.compare(everything) < 0 { room } else { everything }))
  }

  // All that the other sizes can't hold without a trade goes in the largest unlimited size. So most
  // of those packs can be set aside, which leaves an amount that's small enough to search for.
  size = @bins[at].size
  kept = @tiers[at].untraded + total_held(@bins[at + 1..]) + size
  excess = room.checked_sub(wide_nat(kept)) else return @best_within_int(wide_int(room))
  division = divide(excess, size)
  var best = @best_within_int(kept + wide_int(division.remainder))
  best.packs[at].count = best.packs[at].count.add(division.quotient)
  best.amount = best.amount.add(division.quotient.mul(nat(size)))
  best
}

fn total_held(bins: [Bin]) -> i128 {
  var total: i128 = 0
  for bin in bins {
    total += i128(bin.count else panic("it's limited")) * bin.size
  }

  total
}

fn Shelf.best_within_int(self, room: i128) -> Selection {
  to_beat = Score { amount: -1, packs: 0 }
  best = search(@bins, @tiers, @bins.size, room, to_beat) else panic("taking no packs beats that")
  Selection {
    packs: List.filled_by(@bins.size, at => Packs {
      size: @bins[at].size,
      count: wide_nat(best.counts[at]),
    }),
    amount: wide_nat(best.score.amount),
  }
}

// Returns the best packs from the first `end` bins, or none if nothing from them beats `rival`.
fn search(bins: [Bin], tiers: [Tier], end: Size, room: i128, rival: Score) -> Pick? {
  if end == 0 {
    score = Score { amount: 0, packs: 0 }
    return if score.beats(rival) { Pick { counts: [], score } } else { none }
  }

  at = end - 1
  size = bins[at].size
  ceiling = room - room % tiers[at].divisor
  var best: Pick? = none, to_beat = rival, count = bins[at].up_to(ceiling / size)
  while count >= 0 and is_worth_trying(bins, tiers[at], at, count, ceiling, to_beat) {
    rest = search(bins, tiers, at, ceiling - count * size, to_beat.plus(-count, size))
    if rest is some(smaller) {
      to_beat = smaller.score.plus(count, size)
      best = Pick { counts: smaller.counts + [count], score: to_beat }
    }

    count -= 1
  }

  best
}

// Says whether `count` packs or fewer from the bin at `at` might, with smaller ones, do better than
// `to_beat`. Every higher count has been tried.
fn is_worth_trying(
  bins: [Bin],
  tier: Tier,
  at: Size,
  count: i128,
  ceiling: i128,
  to_beat: Score,
) -> Bool {
  // So much would be left to smaller packs that some could be traded, for a higher count.
  needs_trade = count * bins[at].size + tier.untraded < to_beat.amount
  if needs_trade and bins[at].has(count + tier.largest_trade) { return false }

  reach = min(ceiling, most_held(bins, at, count, ceiling / tier.smallest))
  if reach != to_beat.amount { return reach > to_beat.amount }
  to_beat.packs > 0 and most_held(bins, at, count, to_beat.packs - 1) >= reach
}

// The most that `packs` packs can hold, with up to `count` from the bin at `at` and none larger.
fn most_held(bins: [Bin], at: Size, count: i128, packs: i128) -> i128 {
  var left = packs - min(count, packs), amount = min(count, packs) * bins[at].size
  for bin in reverse bins[..at] {
    taken = bin.up_to(left)
    amount += taken * bin.size
    left -= taken
  }

  amount
}
