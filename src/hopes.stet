// Estimates the best score that some bins could give, without searching them. A *hope* is never too
// low, so a search can skip any packs whose hope doesn't beat what it already has.
part proofs/hopes

import ./scores { Score }
import ./sizes { packs_to_hold }
import ./stock { Bin }
import ./ways { Way, amount_in, are_in_order, capacity, fits, holds, is_better, is_held }

pub spec fn none_beat_with(
  bins: [Bin],
  at: Size,
  count: Int,
  room: Int,
  amount: Int,
  packs: Int,
) -> Bool {
  every way: Way {
    if fits(bins, at + 1, way.counts, room) and way.counts[at] <= count {
      not is_better(amount_in(bins, way.counts), way.counts.sum(), amount, packs)
    }
  }
}

pub spec fn fit_at_most(bins: [Bin], at: Size, room: Int, packs: Int) -> Bool {
  packs >= 0 and every way: Way {
    if fits(bins, at + 1, way.counts, room) { way.counts.sum() <= packs }
  }
}

// The most packs that fit in `room`, with none larger than those at `at`. When the sizes are close,
// it matters that the smallest run out.
pub fn most_that_fit(bins: [Bin], at: Size, room: i128) -> i128 {
  proved require are_in_order(bins), at < bins.size, room >= 0
  claim fit_at_most(bins, at, room, result)

  var packs: i128 = 0, left = room, next = 0
  while next < at and bins[next].count is some(held) and held * bins[next].size <= left {
    packs += held
    left -= held * bins[next].size
    next += 1
  }

  proof smallest_first_fit_most(bins, at, room, next)
  packs + left / bins[next].size
}

// No packs within `room` beat this, with up to `count` from the bin at `at` and none larger.
pub fn best_hope(bins: [Bin], at: Size, count: i128, room: i128, most_packs: i128) -> Score {
  proved require are_in_order(bins), at < bins.size, count >= 0, room >= 0
  proved require fit_at_most(bins, at, room, most_packs)
  claim none_beat_with(bins, at, count, room, result.amount, result.packs)

  amount = min(room, most_held(bins, at, count, most_packs))
  packs = fewest_to_hold(bins, at, count, amount)
  Score { amount, packs }
}

// The most that this many of those packs can hold.
fn most_held(bins: [Bin], at: Size, count: i128, packs: i128) -> i128 {
  proved require are_in_order(bins), at < bins.size, count >= 0, packs >= 0
  claim result >= 0 and hold_at_most(bins, at, count, packs, result)

  if packs <= count or at == 0 {
    proof one_size_holds_most(bins, at, count, packs)
    return min(packs, count) * bins[at].size
  }

  left = packs - count
  next = bins[at - 1].up_to(left)
  rest = most_held(bins, at - 1, next, left)
  proof largest_first_holds_most(bins, at, count, packs, next, rest)
  count * bins[at].size + rest
}

// It takes at least this many of those packs to hold `amount` or more.
fn fewest_to_hold(bins: [Bin], at: Size, count: i128, amount: i128) -> i128 {
  proved require are_in_order(bins), at < bins.size, count >= 0, amount >= 0
  claim take_at_least(bins, at, count, amount, result)

  left = amount - count * bins[at].size
  if left <= 0 or at == 0 {
    packs = packs_to_hold(amount, bins[at].size)
    proof one_size_takes_fewest(bins, at, count, amount, packs)
    return packs
  }

  next = bins[at - 1].up_to(left)
  rest = fewest_to_hold(bins, at - 1, next, left)
  proof largest_first_takes_fewest(bins, at, count, amount, next, rest)
  count + rest
}
