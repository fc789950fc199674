// Why the best packs for the rest of a room stay the best when those that were set aside are added.
part of bulk

proof fn limited_bins_hold_at_most(bins: [Bin], from: Int, counts: [Int]) {
  require is_held(bins, counts), 0 <= from <= counts.size
  require every at in from..bins.size { bins[at].count is not none }
  claim amount_in(bins, counts)
    <= amount_in(bins, counts[..from]) + capacity(bins[from..counts.size])
  decreases counts.size

  if counts.size > from {
    spec last = counts.size - 1
    limited_bins_hold_at_most(bins, from, counts[..last])
  }
}

proof fn all_ways_fit(bins: [Bin]) {
  require every bin in bins { bin.count is not none }
  claim every way: Way {
    if way.counts.size == bins.size and is_held(bins, way.counts) {
      amount_in(bins, way.counts) <= capacity(bins)
    }
  }
}

// The bin at `at` is the last that's unlimited, and the room is so large that all the other bins
// can't fill it without a trade.
spec fn is_past_trades(bins: [Bin], at: Size, depth: Int, room: Int) -> Bool {
  are_in_order(bins)
    and is_depth(bins, at, depth)
    and bins[at].count is none
    and (every later in at + 1..bins.size { bins[later].count is not none })
    and room >= depth * bins[at].size + capacity(bins[at + 1..])
}

proof fn way_loses_to_bulk(
  bins: [Bin],
  at: Size,
  depth: Int,
  best: [Int],
  room: Int,
  bulk: Int,
  counts: [Int],
) {
  require is_past_trades(bins, at, depth, room), is_best_within(bins, bins.size, best, room)
  require bulk >= 0

  spec size = bins[at].size

  require fits(bins, bins.size, counts, room + bulk * size)

  spec amount = amount_in(bins, best) + bulk * size
  claim not is_better(amount_in(bins, counts), counts.sum(), amount, best.sum() + bulk)
  claim if amount_in(bins, counts) == amount and counts.sum() == best.sum() + bulk {
    not has_more_large(counts, best.with_item_at(at, best[at] + bulk))
  }

  decreases max(bulk - counts[at], 0)

  if counts[at] >= bulk {
    spec less = Way { counts: counts.with_item_at(at, counts[at] - bulk) }
    ways.amount_with_more(bins, counts, at, -bulk)
    ways.ties_ignore_more(less.counts, best, at, bulk)
  } else {
    is_improved(bins, at, depth, counts)
    limited_bins_hold_at_most(bins, at + 1, counts)
    prove (counts[at] + 1) * size <= bulk * size
    way_loses_to_bulk(bins, at, depth, best, room, bulk, improved(bins, at, counts))
  }
}

proof fn bulk_stays_best(bins: [Bin], at: Size, depth: Int, best: [Int], room: Int, bulk: Int) {
  require is_past_trades(bins, at, depth, room), is_best_within(bins, bins.size, best, room)
  require bulk >= 0

  spec more = best.with_item_at(at, best[at] + bulk)
  spec more_room = room + bulk * bins[at].size
  claim is_best_within(bins, bins.size, more, more_room)
  claim amount_in(bins, more) == amount_in(bins, best) + bulk * bins[at].size

  ways.amount_with_more(bins, best, at, bulk)
  prove every way: Way {
    if fits(bins, bins.size, way.counts, more_room) {
      not is_better(
        amount_in(bins, way.counts),
        way.counts.sum(),
        amount_in(bins, more),
        more.sum(),
      )
        and if amount_in(bins, way.counts) == amount_in(bins, more)
            and way.counts.sum() == more.sum() {
              not has_more_large(way.counts, more)
            }
    }
  } by {
    way_loses_to_bulk(bins, at, depth, best, room, bulk, way.counts)
  }
}

proof fn way_holds_no_more(
  bins: [Bin],
  at: Size,
  depth: Int,
  most: Int,
  room: Int,
  bulk: Int,
  counts: [Int],
) {
  require is_past_trades(bins, at, depth, room), makes_none_between(bins, most, room + 1), bulk >= 0

  spec size = bins[at].size

  require fits(bins, bins.size, counts, room + bulk * size)

  claim amount_in(bins, counts) <= most + bulk * size

  decreases max(bulk - counts[at], 0)

  if counts[at] >= bulk {
    ways.amount_with_more(bins, counts, at, -bulk)
  } else {
    is_improved(bins, at, depth, counts)
    limited_bins_hold_at_most(bins, at + 1, counts)
    prove (counts[at] + 1) * size <= bulk * size
    way_holds_no_more(bins, at, depth, most, room, bulk, improved(bins, at, counts))
  }
}

proof fn bulk_stays_most(bins: [Bin], at: Size, depth: Int, most: Int, room: Int, bulk: Int) {
  require is_past_trades(bins, at, depth, room), is_most_within(bins, room, most), bulk >= 0

  spec extra = bulk * bins[at].size
  claim is_most_within(bins, room + extra, most + extra)

  prove every way: Way {
    if fits(bins, bins.size, way.counts, most) and amount_in(bins, way.counts) == most {
      can_make(bins, most + extra)
    }
  } by {
    ways.amount_with_more(bins, way.counts, at, bulk)
  }

  prove every way: Way {
    if fits(bins, bins.size, way.counts, room + extra) {
      amount_in(bins, way.counts) <= most + extra
    }
  } by {
    way_holds_no_more(bins, at, depth, most, room, bulk, way.counts)
  }
}

pub proof fn whole_is_best(
  bins: [Bin],
  tiers: [Tier],
  room: Int,
  reduced: ReducedRoom,
  best: [Int],
) {
  require is_reduced(bins, tiers, room, reduced),
    is_best_within(bins, bins.size, best, reduced.rest)

  spec whole = reduced.whole_counts(best)
  claim is_best_within(bins, bins.size, whole, room)
  claim amount_in(bins, whole) == amount_in(bins, best) + reduced.amount_aside()

  if reduced.bulk is some(bulk) {
    bulk_stays_best(bins, bulk.at, tiers[bulk.at].depth, best, reduced.rest, bulk.count.value())
  }
}

pub proof fn whole_is_most(bins: [Bin], tiers: [Tier], room: Int, reduced: ReducedRoom, most: Int) {
  require is_reduced(bins, tiers, room, reduced), is_most_within(bins, reduced.rest, most)
  claim is_most_within(bins, room, most + reduced.amount_aside())

  if reduced.bulk is some(bulk) {
    bulk_stays_most(bins, bulk.at, tiers[bulk.at].depth, most, reduced.rest, bulk.count.value())
  }
}
