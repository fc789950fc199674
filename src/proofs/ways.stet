// How a way's amount changes with its counts and its bins.
part of ways

pub proof fn splits_at_last(bins: [Bin], counts: [Int]) {
  require counts.size > 0, is_held(bins, counts)

  spec at = counts.size - 1
  claim is_held(bins, counts[..at]) and holds(bins[at], counts[at])
  claim amount_in(bins, counts) == amount_in(bins, counts[..at]) + counts[at] * bins[at].size
  claim counts.sum() == counts[..at].sum() + counts[at]
  claim amount_in(bins, counts[..at]) >= 0 and counts[..at].sum() >= 0
}

pub proof fn joins_next(bins: [Bin], counts: [Int], count: Int) {
  require counts.size < bins.size, is_held(bins, counts), holds(bins[counts.size], count)
  claim is_held(bins, counts + [count])
  claim amount_in(bins, counts + [count])
    == amount_in(bins, counts) + count * bins[counts.size].size
  claim (counts + [count]).sum() == counts.sum() + count
}

pub proof fn amount_with_more(bins: [Bin], counts: [Int], at: Int, more: Int) {
  require 0 <= at < counts.size <= bins.size

  spec changed = counts.with_item_at(at, counts[at] + more)
  claim amount_in(bins, changed) == amount_in(bins, counts) + more * bins[at].size
  claim changed.sum() == counts.sum() + more

  decreases counts.size

  spec last = counts.size - 1
  if at < last { amount_with_more(bins, counts[..last], at, more) }
}

pub proof fn packs_hold_at_most(bins: [Bin], counts: [Int]) {
  require are_in_order(bins), is_held(bins, counts), counts.size > 0
  claim amount_in(bins, counts) <= counts.sum() * bins[counts.size - 1].size
  decreases counts.size

  if counts.size > 1 { packs_hold_at_most(bins, counts[..counts.size - 1]) }
}

pub proof fn amount_is_multiple(bins: [Bin], counts: [Int], divisor: Int) {
  require is_held(bins, counts), divisor > 0
  require every at in 0..counts.size { bins[at].size % divisor == 0 or not holds(bins[at], 1) }
  claim amount_in(bins, counts) % divisor == 0
  decreases counts.size

  if counts.size > 0 { amount_is_multiple(bins, counts[..counts.size - 1], divisor) }
}

pub proof fn ties_ignore_more(counts: [Int], other: [Int], at: Int, more: Int) {
  require 0 <= at < counts.size, counts.size == other.size

  spec changed = counts.with_item_at(at, counts[at] + more)
  spec other_changed = other.with_item_at(at, other[at] + more)
  claim has_more_large(changed, other_changed) == has_more_large(counts, other)

  decreases counts.size

  spec last = counts.size - 1
  if at < last { ties_ignore_more(counts[..last], other[..last], at, more) }
}

pub proof fn packs_add_up(bins: [Bin], packs: [Packs]) {
  require packs.size <= bins.size,
    every at, some_packs in packs { some_packs.size == bins[at].size }
  claim packs.sum(some_packs => some_packs.size * some_packs.count.value())
    == amount_in(bins, counts_of(packs))
  decreases packs.size

  if packs.size > 0 { packs_add_up(bins, packs[..packs.size - 1]) }
}

// Taking packs away one at a time can't step over a gap that's as wide as the largest.
proof fn way_stops_at_gap(bins: [Bin], low: Int, largest: Int, counts: [Int]) {
  require low >= 0, makes_none_between(bins, low, low + largest + 1)
  require every bin in bins { bin.size <= largest }
  require counts.size == bins.size, is_held(bins, counts)
  claim amount_in(bins, counts) <= low
  decreases max(amount_in(bins, counts), 0)

  if counts.find_where(count => count > 0) is some(at) {
    spec less = counts.with_item_at(at, counts[at] - 1)
    amount_with_more(bins, counts, at, -1)
    way_stops_at_gap(bins, low, largest, less)
  }
}

pub proof fn wide_gap_never_ends(bins: [Bin], low: Int, largest: Int) {
  require low >= 0, every bin in bins { bin.size <= largest }
  claim if makes_none_between(bins, low, low + largest + 1) { makes_none_above(bins, low) }

  if makes_none_between(bins, low, low + largest + 1) {
    prove every way: Way {
      if way.counts.size == bins.size and is_held(bins, way.counts) {
        amount_in(bins, way.counts) <= low
      }
    } by {
      way_stops_at_gap(bins, low, largest, way.counts)
    }
  }
}
