// Why no packs do better than their hope.
part of hopes

spec fn are_limited(bins: [Bin], end: Int) -> Bool {
  end <= bins.size and every at in 0..end { bins[at].count is not none }
}

// How many packs the limited bins have.
spec fn packs_held(bins: [Bin]) -> Int { bins.sum(bin => bin.count else 0) }

// Only the bins before `next` have packs that fall short of its size.
proof fn shortfall_is_held(bins: [Bin], next: Int, counts: [Int]) {
  require are_in_order(bins), 0 <= next < bins.size, are_limited(bins, next), is_held(bins, counts)

  spec size = bins[next].size
  spec smaller = bins[..min(next, counts.size)]
  claim counts.sum() * size - amount_in(bins, counts)
    <= packs_held(smaller) * size - capacity(smaller)

  decreases counts.size

  if counts.size > 0 {
    spec last = counts.size - 1
    ways.splits_at_last(bins, counts)
    shortfall_is_held(bins, next, counts[..last])
    if last < next {
      spec held = bins[last].count else 0
      prove counts[last] * (size - bins[last].size) <= held * (size - bins[last].size)
    } else {
      prove bins[last].size >= size
    }
  }
}

proof fn smallest_first_fit_most(bins: [Bin], at: Size, room: Int, next: Int) {
  require are_in_order(bins), 0 <= next <= at < bins.size, are_limited(bins, next)

  spec left = room - capacity(bins[..next])

  require left >= 0

  spec packs = packs_held(bins[..next]) + left / bins[next].size
  claim fit_at_most(bins, at, room, packs)

  prove every way: Way {
    if fits(bins, at + 1, way.counts, room) { way.counts.sum() <= packs }
  } by {
    shortfall_is_held(bins, next, way.counts)
  }
}

// The next two also allow for ways with more packs, as the induction needs.
spec fn hold_at_most(bins: [Bin], at: Size, count: Int, packs: Int, amount: Int) -> Bool {
  every way: Way {
    if way.counts.size == at + 1
        and is_held(bins, way.counts)
        and min(way.counts[at], packs) <= count {
      amount_in(bins, way.counts) <= amount + max(way.counts.sum() - packs, 0) * bins[at].size
    }
  }
}

spec fn take_at_least(bins: [Bin], at: Size, count: Int, amount: Int, packs: Int) -> Bool {
  every way: Way {
    if way.counts.size == at + 1
        and is_held(bins, way.counts)
        and min(way.counts[at], amount) <= count
        and amount_in(bins, way.counts) >= amount {
      amount_in(bins, way.counts) - amount < (way.counts.sum() - packs + 1) * bins[at].size
    }
  }
}

proof fn one_size_holds_most(bins: [Bin], at: Size, count: Int, packs: Int) {
  require are_in_order(bins), at < bins.size, count >= 0, packs >= 0, packs <= count or at == 0
  claim hold_at_most(bins, at, count, packs, min(packs, count) * bins[at].size)

  prove every way: Way {
    if way.counts.size == at + 1 and is_held(bins, way.counts) {
      amount_in(bins, way.counts) <= way.counts.sum() * bins[at].size
    }
  } by {
    ways.packs_hold_at_most(bins, way.counts)
  }
}

proof fn largest_first_holds_most(
  bins: [Bin],
  at: Size,
  count: Int,
  packs: Int,
  next: Int,
  rest: Int,
) {
  require are_in_order(bins), 0 < at < bins.size, 0 <= count < packs
  require next >= 0, next == packs - count or not holds(bins[at - 1], next + 1)
  require hold_at_most(bins, at - 1, next, packs - count, rest)
  claim hold_at_most(bins, at, count, packs, count * bins[at].size + rest)

  spec size = bins[at].size
  prove every way: Way {
    if way.counts.size == at + 1 and is_held(bins, way.counts) and way.counts[at] <= count {
      amount_in(bins, way.counts) <= count * size + rest + max(way.counts.sum() - packs, 0) * size
    }
  }
}

proof fn one_size_takes_fewest(bins: [Bin], at: Size, count: Int, amount: Int, packs: Int) {
  require are_in_order(bins), at < bins.size, (packs - 1) * bins[at].size < amount
  claim take_at_least(bins, at, count, amount, packs)

  prove every way: Way {
    if way.counts.size == at + 1 and is_held(bins, way.counts) {
      amount_in(bins, way.counts) <= way.counts.sum() * bins[at].size
    }
  } by {
    ways.packs_hold_at_most(bins, way.counts)
  }
}

proof fn largest_first_takes_fewest(
  bins: [Bin],
  at: Size,
  count: Int,
  amount: Int,
  next: Int,
  rest: Int,
) {
  require are_in_order(bins), 0 < at < bins.size, count >= 0, count * bins[at].size < amount

  spec size = bins[at].size
  spec left = amount - count * size

  require next >= 0, next == left or not holds(bins[at - 1], next + 1)
  require take_at_least(bins, at - 1, next, left, rest)

  claim take_at_least(bins, at, count, amount, count + rest)

  prove every way: Way {
    if way.counts.size == at + 1
        and is_held(bins, way.counts)
        and way.counts[at] <= count
        and amount_in(bins, way.counts) >= amount {
      amount_in(bins, way.counts) - amount < (way.counts.sum() - count - rest + 1) * size
    }
  } by {
    ways.splits_at_last(bins, way.counts)
    spec smaller = Way { counts: way.counts[..at] }
    spec extra = smaller.counts.sum() - rest + 1
    prove amount_in(bins, smaller.counts) >= left
    prove amount_in(bins, smaller.counts) - left < extra * bins[at - 1].size
    prove extra * bins[at - 1].size <= extra * size
  }
}
