// Why no packs come above a tier's ceiling, and why any that leave out more than its depth can be
// improved.
part of tiers

spec fn divides_stock(bins: [Bin], end: Int, divisor: PackSize) -> Bool {
  end <= bins.size and every at in 0..end { bins[at].size % divisor == 0 or not holds(bins[at], 1) }
}

spec fn divides_unlimited(bins: [Bin], end: Int, step: PackSize) -> Bool {
  end <= bins.size
    and every at in 0..end { bins[at].size % step == 0 or bins[at].count is not none }
}

// What all the packs in the first `end` bins hold beyond their multiples of `step`.
spec fn most_loose(bins: [Bin], end: Int, step: PackSize) -> Int {
  claim result >= 0

  if end <= 0 or end > bins.size { return 0 }
  most_loose(bins, end - 1, step) + (bins[end - 1].count else 0) * (bins[end - 1].size % step)
}

proof fn remainder_is_loose(bins: [Bin], step: PackSize, counts: [Int]) {
  require is_held(bins, counts), divides_unlimited(bins, counts.size, step)
  claim amount_in(bins, counts) >= 0
  claim amount_in(bins, counts) % step <= most_loose(bins, counts.size, step)
  decreases counts.size

  if counts.size > 0 {
    spec at = counts.size - 1
    remainder_is_loose(bins, step, counts[..at])
    remainders_add_up(amount_in(bins, counts[..at]), counts[at], bins[at].size, step)
  }
}

proof fn remainders_add_up(amount: Int, count: Int, size: Int, step: Int) {
  require amount >= 0, count >= 0, size >= 0, step > 0
  claim (amount + count * size) % step <= amount % step + count * (size % step)
}

pub proof fn way_is_under_ceiling(bins: [Bin], at: Size, tier: Tier, room: Int, counts: [Int]) {
  require is_tier(bins, at, tier), fits(bins, at + 1, counts, room)
  claim amount_in(bins, counts) <= ceiling_of(tier, room)

  remainder_is_loose(bins, tier.step, counts)
  ways.amount_is_multiple(bins, counts, tier.divisor)
}

// This many packs from the bin can be traded for a whole number of `size`.
spec fn trade(bin: Bin, size: PackSize) -> Int { size / size.gcd(bin.size) }

// The most that the first `end` bins hold, with no more than one trade from each.
spec fn most_untraded(bins: [Bin], end: Int, size: PackSize) -> Int {
  claim result >= 0

  if end <= 0 or end > bins.size { return 0 }
  bin = bins[end - 1]
  packs = if bin.count is some(held) { min(held, trade(bin, size)) } else { trade(bin, size) }
  most_untraded(bins, end - 1, size) + packs * bin.size
}

// A way with more from the bin at `at`, by a trade if there is one, and otherwise by one more pack.
pub spec fn improved(bins: [Bin], at: Size, counts: [Int]) -> [Int] {
  require at < counts.size <= bins.size

  size = bins[at].size
  match range_list(0, at).find_where(from => counts[from] >= trade(bins[from], size)) {
    some(from) => counts
      .with_item_at(from, counts[from] - trade(bins[from], size))
      .with_item_at(at, counts[at] + bins[from].size / size.gcd(bins[from].size))
    none => counts.with_item_at(at, counts[at] + 1)
  }
}

proof fn trade_is_even(bin: Bin, size: PackSize) {
  require bin.size < size

  spec got = bin.size / size.gcd(bin.size)
  claim trade(bin, size) * bin.size == got * size and 0 < got < trade(bin, size)
}

proof fn trade_is_counted(bins: [Bin], end: Int, size: PackSize, from: Int) {
  require 0 <= from < end <= bins.size, holds(bins[from], trade(bins[from], size))
  claim trade(bins[from], size) * bins[from].size <= most_untraded(bins, end, size)
  decreases end

  if from < end - 1 { trade_is_counted(bins, end - 1, size, from) }
}

proof fn untraded_is_counted(bins: [Bin], size: PackSize, counts: [Int]) {
  require is_held(bins, counts), every at, count in counts { count < trade(bins[at], size) }
  claim amount_in(bins, counts) <= most_untraded(bins, counts.size, size)
  decreases counts.size

  if counts.size > 0 { untraded_is_counted(bins, size, counts[..counts.size - 1]) }
}

pub proof fn is_improved(bins: [Bin], at: Size, depth: Int, counts: [Int]) {
  require are_in_order(bins), is_depth(bins, at, depth), is_held(bins, counts), at < counts.size
  require holds(bins[at], counts[at] + depth + 1)

  spec size = bins[at].size
  spec more = improved(bins, at, counts)
  claim more.size == counts.size and is_held(bins, more) and more[at] > counts[at]
  claim amount_in(bins, more) == amount_in(bins, counts) and more.sum() < counts.sum()
    or amount_in(bins, more) == amount_in(bins, counts) + size
      and amount_in(bins, counts[..at]) <= depth * size

  if range_list(0, at).find_where(from => counts[from] >= trade(bins[from], size)) is some(from) {
    spec given = trade(bins[from], size)
    spec got = bins[from].size / size.gcd(bins[from].size)
    trade_is_even(bins[from], size)
    trade_is_counted(bins, at, size, from)
    prove got <= depth
    ways.amount_with_more(bins, counts, from, -given)
    ways.amount_with_more(bins, counts.with_item_at(from, counts[from] - given), at, got)
  } else {
    untraded_is_counted(bins, size, counts[..at])
  }
}
