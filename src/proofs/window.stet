// Why a window is right. Its prices are the least for the ways that are allowed so far: first those
// that are all pairs, and then those with one more single each time.
part of window

spec fn price_of(counts: [Int]) -> Int { counts.sum() * pack_price - (counts.last() else 0) }

// `pairs_in` and `singles_in`, for a proof's numbers, which have no limit.
spec fn pairs_of(limit: Int) -> Int { (max(limit, 1) - 1) / 2 }

spec fn singles_of(limit: Int) -> Int { limit - 2 * pairs_of(limit) }

spec fn all_singles(limits: [Int]) -> [Int] { limits.map(limit => singles_of(limit)) }

// The counts are within the limits' pairs and the singles that have been added.
spec fn is_allowed(limits: [Int], added: [Int], counts: [Int]) -> Bool {
  counts.size == limits.size and added.size == limits.size and every at, count in counts {
    0 <= count <= 2 * pairs_of(limits[at]) + added[at] and (added[at] > 0 or count % 2 == 0)
  }
}

spec fn makes(bins: [Bin], limits: [Int], added: [Int], counts: [Int], amount: Int) -> Bool {
  is_allowed(limits, added, counts) and amount_in(bins, counts) == amount
}

spec fn none_cheaper(bins: [Bin], limits: [Int], added: [Int], amount: Int, price: Int) -> Bool {
  opaque
  every way: Way {
    if makes(bins, limits, added, way.counts, amount) { price <= price_of(way.counts) }
  }
}

spec fn is_paid(bins: [Bin], limits: [Int], added: [Int], amount: Int, price: Int) -> Bool {
  opaque
  any way: Way {
    makes(bins, limits, added, way.counts, amount) and price == price_of(way.counts)
  }
}

spec fn is_price(bins: [Bin], limits: [Int], added: [Int], amount: Int, price: Int) -> Bool {
  none_cheaper(bins, limits, added, amount, price)
    and (price >= unmade or is_paid(bins, limits, added, amount, price))
}

spec fn are_prices(bins: [Bin], limits: [Int], added: [Int], high: Int, prices: [i128]) -> Bool {
  prices.size <= high + 1
    and every below, price in prices { is_price(bins, limits, added, high - below, price) }
}

proof fn way_is_paid(bins: [Bin], limits: [Int], added: [Int], way: Way, amount: Int, price: Int) {
  require makes(bins, limits, added, way.counts, amount), price == price_of(way.counts)
  claim is_paid(bins, limits, added, amount, price)
}

proof fn way_is_no_cheaper(
  bins: [Bin],
  limits: [Int],
  added: [Int],
  way: Way,
  amount: Int,
  price: Int,
) {
  require makes(bins, limits, added, way.counts, amount)
  require none_cheaper(bins, limits, added, amount, price)
  claim price <= price_of(way.counts)
}

proof fn counts_are_in_amount(bins: [Bin], counts: [Int]) {
  require counts.size <= bins.size, every count in counts { count >= 0 }
  claim 0 <= counts.sum() <= amount_in(bins, counts)
  claim every at, count in counts {
    count <= counts.sum() and count * bins[at].size <= amount_in(bins, counts)
  }

  decreases counts.size

  if counts.size > 0 { counts_are_in_amount(bins, counts[..counts.size - 1]) }
}

proof fn double_is_twice(bins: [Bin], half: [Int], counts: [Int]) {
  require counts.size == half.size, every at, count in counts { count == 2 * half[at] }
  claim amount_in(bins, counts) == 2 * amount_in(bins, half) and counts.sum() == 2 * half.sum()
  decreases counts.size

  spec last = counts.size - 1
  if last >= 0 { double_is_twice(bins, half[..last], counts[..last]) }
}

proof fn nothing_is_free(bins: [Bin], limits: [Int]) {
  require limits.size <= bins.size, every limit in limits { limit >= 0 }
  claim is_price(bins, limits, all_singles(limits), 0, 0)

  spec nothing = Way { counts: limits.map(_ => 0) }
  double_is_twice(bins, nothing.counts, nothing.counts)
  way_is_paid(bins, limits, all_singles(limits), nothing, 0, 0)
  prove every way: Way {
    if makes(bins, limits, all_singles(limits), way.counts, 0) { 0 <= price_of(way.counts) }
  } by {
    counts_are_in_amount(bins, way.counts)
  }
}

proof fn pair_is_priced(bins: [Bin], limits: [Int], amount: Int, half: Int, price: Int) {
  require every limit in limits { limit >= 0 }

  spec pairs = limits.map(limit => pairs_of(limit))
  spec no_singles = limits.map(_ => 0)

  require amount >= 0, price == if amount % 2 == 0 { min(2 * half, unmade) } else { unmade }
  require if amount % 2 == 0 { is_price(bins, pairs, all_singles(pairs), amount / 2, half) }

  claim is_price(bins, limits, no_singles, amount, price)

  prove every way: Way {
    if makes(bins, limits, no_singles, way.counts, amount) { price <= price_of(way.counts) }
  } by {
    spec halved = Way { counts: way.counts.map(count => count / 2) }
    double_is_twice(bins, halved.counts, way.counts)
    way_is_no_cheaper(bins, pairs, all_singles(pairs), halved, amount / 2, half)
  }

  if price < unmade {
    prove every way: Way {
      if makes(bins, pairs, all_singles(pairs), way.counts, amount / 2)
          and half == price_of(way.counts) {
        is_paid(bins, limits, no_singles, amount, price)
      }
    } by {
      spec doubled = Way { counts: way.counts.map(count => 2 * count) }
      double_is_twice(bins, way.counts, doubled.counts)
      way_is_paid(bins, limits, no_singles, doubled, amount, price)
    }
  }
}

proof fn pairs_are_priced(bins: [Bin], limits: [Int], high: Int, halves: [i128], prices: [i128]) {
  require every limit in limits { limit >= 0 }

  spec pairs = limits.map(limit => pairs_of(limit))

  require are_prices(bins, pairs, all_singles(pairs), high / 2, halves), prices.size <= high + 1
  require every below, price in prices {
    amount = high - below
    at = high / 2 - amount / 2
    if amount % 2 == 0 {
      0 <= at < halves.size and price == min(2 * halves[at], unmade)
    } else {
      price == unmade
    }
  }

  claim are_prices(bins, limits, limits.map(_ => 0), high, prices)

  prove every below, price in prices {
    is_price(bins, limits, limits.map(_ => 0), high - below, price)
  } by {
    spec amount = high - below
    spec half = if amount % 2 == 0 { halves[high / 2 - amount / 2] } else { 0 }
    pair_is_priced(bins, limits, amount, half, price)
  }
}

spec fn single_price(limits: [Int], at: Int) -> Int {
  if at == limits.size - 1 { pack_price - 1 } else { pack_price }
}

spec fn has_single(before: [i128], high: Int, size: Int, price: Int, after: [i128]) -> Bool {
  size > 0 and after.size <= before.size and every below, least in after {
    if below + size < before.size {
      least == min(before[below], before[below + size] + price)
    } else {
      least == before[below] and high - below < size
    }
  }
}

// `same` is the amount's price without the single, and `less` is that of what the single leaves.
proof fn amount_has_single(
  bins: [Bin],
  limits: [Int],
  added: [Int],
  at: Int,
  amount: Int,
  same: Int,
  less: Int,
  price: Int,
) {
  require 0 <= at < limits.size <= bins.size, added.size == limits.size, added[at] >= 0

  spec size = bins[at].size
  spec more = added.with_item_at(at, added[at] + 1)

  require is_price(bins, limits, added, amount, same)
  require if amount >= size { is_price(bins, limits, added, amount - size, less) }
  require price == if amount >= size { min(same, less + single_price(limits, at)) } else { same }

  claim is_price(bins, limits, more, amount, price)

  // A way either does without the single, or is an allowed way plus the single.
  prove every way: Way {
    if makes(bins, limits, more, way.counts, amount) { price <= price_of(way.counts) }
  } by {
    spec count = way.counts[at]
    if count <= 2 * pairs_of(limits[at]) + added[at] and (added[at] > 0 or count % 2 == 0) {
      // The way doesn't need the new single, so the old price covers it.
      way_is_no_cheaper(bins, limits, added, way, amount, same)
    } else {
      spec fewer = Way { counts: way.counts.with_item_at(at, count - 1) }
      ways.amount_with_more(bins, way.counts, at, -1)

      // Without the new single, it's a way to make one pack less.
      way_is_no_cheaper(bins, limits, added, fewer, amount - size, less)
    }
  }

  // Whichever price is kept, its way pays it, with the single added if it's the second.
  if price < unmade and price == same {
    prove every way: Way {
      if makes(bins, limits, added, way.counts, amount) and same == price_of(way.counts) {
        is_paid(bins, limits, more, amount, price)
      }
    } by {
      way_is_paid(bins, limits, more, way, amount, price)
    }
  } else if price < unmade {
    prove every way: Way {
      if makes(bins, limits, added, way.counts, amount - size) and less == price_of(way.counts) {
        is_paid(bins, limits, more, amount, price)
      }
    } by {
      spec larger = Way { counts: way.counts.with_item_at(at, way.counts[at] + 1) }
      ways.amount_with_more(bins, way.counts, at, 1)
      way_is_paid(bins, limits, more, larger, amount, price)
    }
  }
}

proof fn single_is_priced(
  bins: [Bin],
  limits: [Int],
  added: [Int],
  at: Int,
  high: Int,
  before: [i128],
  after: [i128],
) {
  require 0 <= at < limits.size <= bins.size, added.size == limits.size, added[at] >= 0
  require are_prices(bins, limits, added, high, before)
  require has_single(before, high, bins[at].size, single_price(limits, at), after)

  spec more = added.with_item_at(at, added[at] + 1)
  claim are_prices(bins, limits, more, high, after)

  prove every below, price in after { is_price(bins, limits, more, high - below, price) } by {
    spec less = if below + bins[at].size < before.size { before[below + bins[at].size] } else { 0 }
    amount_has_single(bins, limits, added, at, high - below, before[below], less, price)
  }
}

spec fn holds_exactly(bins: [Bin], end: Int, counts: [Int], amount: Int) -> Bool {
  counts.size == end and is_held(bins, counts) and amount_in(bins, counts) == amount
}

// The same as `is_price`, for the ways that the first `end` bins hold.
spec fn is_stock_price(bins: [Bin], end: Int, amount: Int, price: Int) -> Bool {
  opaque
  (every way: Way {
    if holds_exactly(bins, end, way.counts, amount) { price <= price_of(way.counts) }
  })
    and (price >= unmade or any way: Way {
      holds_exactly(bins, end, way.counts, amount) and price == price_of(way.counts)
    })
}

proof fn limits_are_stock(bins: [Bin], limits: [Int], high: Room, amount: Int, price: Int) {
  require limits.size <= bins.size, every at, limit in limits { limit == limit_of(bins[at], high) }
  require amount <= high, is_price(bins, limits, all_singles(limits), amount, price)
  claim is_stock_price(bins, limits.size, amount, price)

  prove every way: Way {
    if holds_exactly(bins, limits.size, way.counts, amount) { price <= price_of(way.counts) }
  } by {
    way_is_no_cheaper(bins, limits, all_singles(limits), way, amount, price)
  }

  prove every way: Way {
    if makes(bins, limits, all_singles(limits), way.counts, amount) {
      holds_exactly(bins, limits.size, way.counts, amount)
    }
  } by {
    counts_are_in_amount(bins, way.counts)
  }
}

proof fn way_is_priced(window: Window, way: Way, amount: Int) {
  require holds_exactly(window.bins, window.end, way.counts, amount)
  require 0 <= window.high - amount < window.prices.size
  claim window.prices[window.high - amount] <= price_of(way.counts) < unmade
  claim 0 <= way.counts[window.end - 1] <= way.counts.sum() < pack_price

  counts_are_in_amount(window.bins, way.counts)
}

proof fn first_made_is_best(window: Window, room: Int, outline: Best) {
  spec below = window.high - outline.score.amount

  require 0 <= window.high - room <= below < window.prices.size
  require every skipped in window.high - room..below { window.prices[skipped] >= unmade }

  spec price = window.prices[below]

  require price < unmade, price == outline.score.packs * pack_price - last_count(outline)
  require outline.counts.size == 1, price < 0 or 0 <= last_count(outline) < pack_price

  claim is_outline(window.bins, window.end, room, outline)

  spec bins = window.bins
  spec end = window.end

  // A price gives away its number of packs, and how many are from the last bin.
  prove every way: Way {
    if holds_exactly(bins, end, way.counts, outline.score.amount)
        and price == price_of(way.counts) {
      way.counts.sum() == outline.score.packs
        and way.counts[end - 1] == last_count(outline)
        and price >= 0
    }
  }

  prove every way: Way {
    if fits(bins, end, way.counts, room) and amount_in(bins, way.counts) >= outline.score.amount {
      amount_in(bins, way.counts) == outline.score.amount
        and way.counts.sum() >= outline.score.packs
        and (way.counts.sum() > outline.score.packs or way.counts[end - 1] <= last_count(outline))
    }
  } by {
    way_is_priced(window, way, amount_in(bins, way.counts))
  }
}

// The best of the smaller sizes for what the last bin leaves completes the best of all.
pub proof fn outline_is_completed(bins: [Bin], end: Int, room: Int, outline: Best, rest: [Int]) {
  require is_outline(bins, end, room, outline)

  spec left = outline.score.amount - last_count(outline) * bins[end - 1].size

  require is_best_within(bins, end - 1, rest, left)

  spec counts = rest + [last_count(outline)]
  claim is_best_within(bins, end, counts, room) and amount_in(bins, counts) == outline.score.amount

  // The outline's own way makes `left` from the smaller sizes, so `rest` does too, with as few.
  spec at = end - 1
  prove every way: Way {
    if fits(bins, end, way.counts, room)
        and amount_in(bins, way.counts) == outline.score.amount
        and way.counts.sum() == outline.score.packs
        and way.counts[at] == last_count(outline) {
      fits(bins, end, counts, room)
        and amount_in(bins, counts) == outline.score.amount
        and counts.sum() == outline.score.packs
    }
  } by {
    ways.splits_at_last(bins, way.counts)
  }

  // A way that ties has less of the last size, or as much, and then `rest` wins the tie.
  prove every way: Way {
    if way.counts.size == end
        and is_held(bins, way.counts)
        and amount_in(bins, way.counts) == outline.score.amount
        and way.counts.sum() == outline.score.packs {
      not ways.has_more_large(way.counts, counts)
    }
  }
}

// With only one bin, that's every count. Otherwise it leaves some room for the bins before it.
pub proof fn outline_is_last_count(bins: [Bin], end: Int, room: Int, best: Best) {
  claim if is_outline(bins, end, room, best) {
    0 < end <= bins.size
      and best.counts.size == 1
      and best.counts[0] * bins[end - 1].size <= best.score.amount
      and (end > 1 or is_best(bins, end, room, best))
  }
}
