// What it means for the stock to make an amount. The claims about stock are stated in these terms,
// which know nothing of the search.
part proofs/ways

import ./answers { Packs }
import ./stock { Bin }

// How many packs to take from each bin. Proofs also use ways that stop short of the last bins.
pub spec data Way { counts: List<Int> }

pub spec fn holds(bin: Bin, count: Int) -> Bool {
  count >= 0 and (bin.count is not some(held) or count <= held)
}

pub spec fn is_held(bins: [Bin], counts: [Int]) -> Bool {
  counts.size <= bins.size and every at, count in counts { holds(bins[at], count) }
}

pub spec fn amount_in(bins: [Bin], counts: [Int]) -> Int {
  if counts.size == 0 or counts.size > bins.size { return 0 }
  at = counts.size - 1
  amount_in(bins, counts[..at]) + counts[at] * bins[at].size
}

// The first `end` bins have these packs, and they come to no more than `room`.
pub spec fn fits(bins: [Bin], end: Int, counts: [Int], room: Int) -> Bool {
  counts.size == end and is_held(bins, counts) and amount_in(bins, counts) <= room
}

// It has more of the largest size, or as many and more of the next largest, and so on.
pub spec fn has_more_large(counts: [Int], other: [Int]) -> Bool {
  if counts.size == 0 or counts.size != other.size { return false }
  at = counts.size - 1
  counts[at] > other[at] or counts[at] == other[at] and has_more_large(counts[..at], other[..at])
}

pub spec fn is_better(amount: Int, packs: Int, other_amount: Int, other_packs: Int) -> Bool {
  amount > other_amount or amount == other_amount and packs < other_packs
}

// No way that fits makes more than `amount`, or as much with fewer than `packs`.
pub spec fn none_beat(bins: [Bin], end: Int, room: Int, amount: Int, packs: Int) -> Bool {
  every way: Way {
    if fits(bins, end, way.counts, room) {
      not is_better(amount_in(bins, way.counts), way.counts.sum(), amount, packs)
    }
  }
}

// No way that makes as much with as many packs has more of the larger sizes.
pub spec fn wins_ties(bins: [Bin], counts: [Int]) -> Bool {
  every way: Way {
    if is_held(bins, way.counts)
        and amount_in(bins, way.counts) == amount_in(bins, counts)
        and way.counts.sum() == counts.sum() {
      not has_more_large(way.counts, counts)
    }
  }
}

pub spec fn is_best_within(bins: [Bin], end: Int, counts: [Int], room: Int) -> Bool {
  fits(bins, end, counts, room)
    and none_beat(bins, end, room, amount_in(bins, counts), counts.sum())
    and wins_ties(bins, counts)
}

pub spec fn are_in_order(bins: [Bin]) -> Bool {
  every at in 1..bins.size { bins[at - 1].size < bins[at].size }
}

// Each size's count is what's left plus what was taken, and an unlimited size stays unlimited.
pub spec fn is_left(stock: [Bin], taken: [Int], left: [Bin]) -> Bool {
  taken.size == stock.size and left.size == stock.size and every at, bin in stock {
    left[at].size == bin.size and match bin.count {
      some(held) => left[at].count is some(rest) and rest + taken[at] == held
      none => left[at].count is none
    }
  }
}

// What the limited bins hold.
pub spec fn capacity(bins: [Bin]) -> Int { bins.sum(bin => (bin.count else 0) * bin.size) }

pub spec fn counts_of(packs: [Packs]) -> [Int] { packs.map(some_packs => some_packs.count.value()) }

pub spec fn are_sizes_of(bins: [Bin], packs: [Packs]) -> Bool {
  packs.size == bins.size and every at, some_packs in packs { some_packs.size == bins[at].size }
}

pub spec fn can_make(bins: [Bin], amount: Int) -> Bool {
  any way: Way {
    fits(bins, bins.size, way.counts, amount) and amount_in(bins, way.counts) == amount
  }
}

// The stock makes nothing that's above `low` and below `high`.
pub spec fn makes_none_between(bins: [Bin], low: Int, high: Int) -> Bool {
  every way: Way {
    if fits(bins, bins.size, way.counts, high - 1) { amount_in(bins, way.counts) <= low }
  }
}

pub spec fn makes_none_above(bins: [Bin], low: Int) -> Bool {
  every way: Way {
    if way.counts.size == bins.size and is_held(bins, way.counts) {
      amount_in(bins, way.counts) <= low
    }
  }
}

pub spec fn is_most_within(bins: [Bin], room: Int, amount: Int) -> Bool {
  amount <= room and can_make(bins, amount) and makes_none_between(bins, amount, room + 1)
}
