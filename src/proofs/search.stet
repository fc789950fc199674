// Why the search is right. Each way is either tried, or no better than a hope or a remembered
// bound, or can be improved until it's one of those.
part of search

spec fn is_found(bins: [Bin], end: Int, room: Int, counts: [Int], score: Score) -> Bool {
  fits(bins, end, counts, room)
    and amount_in(bins, counts) == score.amount
    and counts.sum() == score.packs
    and wins_ties(bins, counts)
}

spec fn is_gained(
  bins: [Bin],
  at: Size,
  spare: Int,
  most: Int,
  counts: [Int],
  gain: Score,
) -> Bool {
  at < bins.size
    and fits(bins, at + 1, counts, spare + most * bins[at].size)
    and amount_in(bins, counts) == gain.amount + most * bins[at].size
    and counts.sum() == gain.packs + most
    and wins_ties(bins, counts)
}

// The bin at `at` has `most` packs, and it has no more or there's no room for another.
spec fn is_most(bins: [Bin], at: Size, spare: Int, most: Int) -> Bool {
  at < bins.size
    and spare >= 0
    and holds(bins[at], most)
    and (spare < bins[at].size or not holds(bins[at], most + 1))
}

proof fn no_packs_fit(bins: [Bin], end: Size, room: Int) {
  require end <= bins.size, room >= 0
  claim any way: Way {
    fits(bins, end, way.counts, room) and amount_in(bins, way.counts) == 0
  }

  spec way = Way { counts: bins[..end].map(_ => 0) }
  prove fits(bins, end, way.counts, room) and amount_in(bins, way.counts) == 0
}

proof fn hope_covers(
  bins: [Bin],
  at: Size,
  spare: Int,
  most: Int,
  tried: Int,
  tries: Int,
  before: Score,
  hope: Score,
  gain: Score,
) {
  require is_most(bins, at, spare, most), tried >= 0, tries <= most + 1

  spec taken = most * bins[at].size

  require none_gain(bins, at, spare, tried, before), not before.beats(gain), not hope.beats(gain)
  require none_beat_with(
    bins,
    at,
    most - tried,
    spare + taken,
    hope.amount + taken,
    hope.packs + most,
  )

  claim none_gain(bins, at, spare, tries, gain)

  prove every one: Try {
    if 0 <= one.put_back < tries { is_no_gain(bins, at, spare, one.put_back, one.counts, gain) }
  } by {
    if one.put_back < tried {
      prove is_no_gain(bins, at, spare, one.put_back, one.counts, before)
    } else if one.counts.size == at and is_held(bins, one.counts) {
      ways.joins_next(bins, one.counts, most - one.put_back)
      spec way = Way { counts: one.counts + [most - one.put_back] }
      prove way.counts[at] <= most - tried
    }
  }
}

proof fn try_covers(
  bins: [Bin],
  at: Size,
  spare: Int,
  put_back: Int,
  before: Score,
  rest: Score,
  gain: Score,
) {
  require at < bins.size, none_gain(bins, at, spare, put_back, before), not before.beats(gain)

  spec freed = put_back * bins[at].size

  require none_beat(bins, at, spare + freed, rest.amount, rest.packs)
  require not is_better(rest.amount - freed, rest.packs - put_back, gain.amount, gain.packs)

  claim none_gain(bins, at, spare, put_back + 1, gain)
}

// What `none_gain` says of a whole way.
proof fn way_gains_no_more(
  bins: [Bin],
  at: Size,
  spare: Int,
  most: Int,
  tried: Int,
  gain: Score,
  counts: [Int],
) {
  require is_most(bins, at, spare, most), none_gain(bins, at, spare, tried, gain)

  spec taken = most * bins[at].size

  require fits(bins, at + 1, counts, spare + taken), counts[at] > most - tried

  claim not is_better(amount_in(bins, counts), counts.sum(), gain.amount + taken, gain.packs + most)

  ways.splits_at_last(bins, counts)
  prove counts[at] <= most
  spec one = Try { put_back: most - counts[at], counts: counts[..at] }
  prove is_no_gain(bins, at, spare, one.put_back, one.counts, gain)
}

// Ways with more of this size were tried first, and were worse. So the new best wins its ties.
proof fn try_is_gained(
  bins: [Bin],
  at: Size,
  spare: Int,
  most: Int,
  put_back: Int,
  before: Score,
  smaller: [Int],
  rest: Score,
  gain: Score,
) {
  require is_most(bins, at, spare, most), 0 <= put_back <= most

  spec freed = put_back * bins[at].size

  require none_gain(bins, at, spare, put_back, before), gain.beats(before)
  require is_found(bins, at, spare + freed, smaller, rest)
  require gain.amount == rest.amount - freed, gain.packs == rest.packs - put_back

  spec counts = smaller + [most - put_back]
  claim is_gained(bins, at, spare, most, counts, gain)

  prove every way: Way {
    if way.counts.size == at + 1
        and is_held(bins, way.counts)
        and amount_in(bins, way.counts) == amount_in(bins, counts)
        and way.counts.sum() == counts.sum() {
      not has_more_large(way.counts, counts)
    }
  } by {
    if way.counts[at] > counts[at] {
      way_gains_no_more(bins, at, spare, most, put_back, before, way.counts)
    }
  }
}

proof fn deep_way_gains_no_more(
  bins: [Bin],
  at: Size,
  depth: Int,
  spare: Int,
  most: Int,
  gain: Score,
  counts: [Int],
) {
  require are_in_order(bins), is_depth(bins, at, depth), is_most(bins, at, spare, most)
  require none_gain(bins, at, spare, min(most, depth) + 1, gain)

  spec taken = most * bins[at].size

  require fits(bins, at + 1, counts, spare + taken)

  claim not is_better(amount_in(bins, counts), counts.sum(), gain.amount + taken, gain.packs + most)

  decreases max(most - counts[at], 0)

  if counts[at] >= most - depth {
    way_gains_no_more(bins, at, spare, most, min(most, depth) + 1, gain, counts)
  } else {
    is_improved(bins, at, depth, counts)
    prove (counts[at] + depth + 1) * bins[at].size <= taken
    deep_way_gains_no_more(bins, at, depth, spare, most, gain, improved(bins, at, counts))
  }
}

proof fn tries_cover(
  bins: [Bin],
  at: Size,
  tier: Tier,
  room: Int,
  most: Int,
  spare: Int,
  gain: Score,
) {
  require are_in_order(bins), is_tier(bins, at, tier), is_most(bins, at, spare, most)

  spec taken = most * bins[at].size

  require room >= 0, spare + taken == ceiling_of(tier, room)
  require none_gain(bins, at, spare, min(most, tier.depth) + 1, gain)

  claim none_beat(bins, at + 1, room, gain.amount + taken, gain.packs + most)

  prove every way: Way {
    if fits(bins, at + 1, way.counts, room) {
      not is_better(
        amount_in(bins, way.counts),
        way.counts.sum(),
        gain.amount + taken,
        gain.packs + most,
      )
    }
  } by {
    way_is_under_ceiling(bins, at, tier, room, way.counts)
    deep_way_gains_no_more(bins, at, tier.depth, spare, most, gain, way.counts)
  }
}
