// Finds the best packs that the stock has for an amount.
//
// A table of remainders takes every size as endless, and the stock changes with each order. So this
// searches instead. It takes as many of the largest size as it can, and fills the rest from the
// smaller sizes in the same way. Then it puts those large packs back one at a time, for as long as
// that might do better.
part proofs/shelf

import big { Nat }
import ./naturals { divide, int, nat, wide_int, wide_nat }
import ./orders { Packs }
import ./sizes { PackSize }
import ./stock { Bin, Count }
import ./ways {
  Way, amount_in, are_in_order, are_sizes_of, counts_of, fits, has_more_large, holds,
  is_best_within, is_better, is_held, is_left, none_beat, wins_ties,
}

// What some packs add up to. A thousand full bins of large sizes hold more than an Int does.
data Score { amount: i128, packs: i128 }

// What the search knows of one bin and those before it.
data Tier {
  divisor: PackSize,   // divides every size that's in stock
  smallest: PackSize,  // no size that's in stock is smaller
  // It never helps to put back more packs than this. So much would be left to the smaller sizes
  // that some could be *traded* for fewer of this one, as 3 x 6 is for 2 x 9.
  depth: i128,
}

// With fewer than `tried` packs put back, nothing gains more than `gain`.
data Bound { tried: i128, gain: Score }

// What searches have shown, for a bin's position and the room that its packs left at first. Without
// this, a busy day can take minutes. Stock only shrinks, so a bound holds for later orders too.
// Each is kept under its number of tries, and under none until a later search replaces it. That one
// suits rooms of other sizes, but it's often too loose for them.
type Bounds = Map<(Size, i128, i128?), Bound>

pub type Shelf { pub readonly bins: List<Bin>, tiers: List<Tier>, bounds: Bounds }
  claim are_in_order(@bins) and are_tiers(@bins, @tiers) and are_bounds(@bins, @bounds)

pub fn Shelf.new(bins: [Bin]) -> Shelf {
  proved require are_in_order(bins)
  claim result.bins == bins

  Shelf { bins, tiers: tiers_of(bins), bounds: Map() }
}

// Takes some packs from each bin.
pub fn Shelf.remove(edit self, packs: [Packs]) {
  proved require packs.size == @bins.size, is_held(@bins, counts_of(packs))
  claim is_left(old @bins, counts_of(packs), @bins)

  spec before = @bins
  @bins = List.filled_by(@bins.size, at => Bin {
    size: @bins[at].size,
    count: @bins[at].count.map(held => Count(held - int(packs[at].count))),
  })

  @tiers = tiers_of(@bins)
  proof bounds_outlast_stock(before, @bins, @bounds)
}

fn tiers_of(bins: [Bin]) -> List<Tier> {
  proved require are_in_order(bins)
  claim are_tiers(bins, result)

  List.filled_by(bins.size, at => tier_of(bins, at))
}

fn tier_of(bins: [Bin], at: Size) -> Tier {
  proved require are_in_order(bins), at < bins.size
  claim is_tier(bins, at, result)

  size = bins[at].size
  smallest = bins[..at].first_where(bin => bin.has(1))?.size else size
  var divisor = if bins[at].has(1) { size } else { smallest }
  var untraded: i128 = 0
  for done, bin in bins[..at] {
    invariant untraded == most_untraded(bins, done, size)
    invariant divides_stock(bins, done, divisor) and (size % divisor == 0 or not bins[at].has(1))

    if bin.has(1) { divisor = divisor.gcd(bin.size) }
    untraded += bin.up_to(size / size.gcd(bin.size)) * bin.size
  }

  Tier { divisor, smallest, depth: packs_to_hold(untraded, size) }
}

fn packs_to_hold(amount: i128, size: PackSize) -> i128 { (amount + size - 1) / size }

fn Score.beats(self, other: Score) -> Bool {
  @amount > other.amount or @amount == other.amount and @packs < other.packs
}

fn better_of(a: Score, b: Score) -> Score {
  if b.beats(a) { b } else { a }
}

fn Score.plus(self, count: i128, size: PackSize) -> Score {
  Score { amount: @amount + count * size, packs: @packs + count }
}

// How many packs of each size, smallest first, and what they add up to.
pub data Selection { packs: List<Packs>, amount: Nat }

pub spec fn is_selected(bins: [Bin], room: Int, selection: Selection) -> Bool {
  are_sizes_of(bins, selection.packs)
    and is_best_within(bins, bins.size, counts_of(selection.packs), room)
    and selection.amount.value() == amount_in(bins, counts_of(selection.packs))
}

// Returns the packs that come nearest to `room` without going over. Of those it returns the fewest,
// and then the most of the largest size, of the next largest, and so on.
pub fn Shelf.best_within(edit self, room: Nat) -> Selection {
  claim @bins == old @bins and is_selected(@bins, room.value(), result)

  at = @bins.find_last_where(bin => bin.count is none) else {
    everything = wide_nat(total_held(@bins))
    proof all_ways_fit(@bins)
    return @best_within_int(wide_int(if room.compare(everything) < 0 { room } else { everything }))
  }

  // All that the other sizes can't hold without a trade goes in the largest unlimited size. So most
  // of those packs can be set aside, which leaves an amount that's small enough to search for.
  size = @bins[at].size
  kept = @tiers[at].depth * size + total_held(@bins[at + 1..])
  excess = room.checked_sub(wide_nat(kept)) else return @best_within_int(wide_int(room))
  division = divide(excess, size)
  var best = @best_within_int(kept + wide_int(division.remainder))
  spec counts = counts_of(best.packs)
  spec bulk = division.quotient.value()
  proof bulk_stays_best(
    @bins,
    at,
    @tiers[at].depth,
    counts,
    kept + division.remainder.value(),
    bulk,
  )
  best.packs[at].count = best.packs[at].count.add(division.quotient)
  best.amount = best.amount.add(division.quotient.mul(nat(size)))
  prove counts_of(best.packs) == counts.with_item_at(at, counts[at] + bulk)
  best
}

fn total_held(bins: [Bin]) -> i128 {
  claim result == capacity(bins)

  var total: i128 = 0
  for bin in bins {
    total += i128(bin.count else panic("it's limited")) * bin.size
  }

  total
}

fn Shelf.best_within_int(edit self, room: i128) -> Selection {
  proved require room >= 0
  claim @bins == old @bins and is_selected(@bins, room, result)

  best = search(@bins, @tiers, edit @bounds, @bins.size, room, Score { amount: -1, packs: 0 })
  counts = best.counts else panic("taking no packs beats that")
  packs =
    List.filled_by(@bins.size, at => Packs { size: @bins[at].size, count: wide_nat(counts[at]) })
  prove counts_of(packs) == exact(counts)
  Selection { packs, amount: wide_nat(best.score.amount) }
}

// No packs beat the score. If there are counts, they're the best packs, and it's theirs.
data Finding { score: Score, counts: List<i128>? }

// Looks in the first `end` bins for the best packs within `room`, if any beat `rival`.
fn search(
  bins: [Bin],
  tiers: [Tier],
  edit bounds: Bounds,
  end: Size,
  room: i128,
  rival: Score,
) -> Finding {
  proved require are_in_order(bins), are_tiers(bins, tiers), are_bounds(bins, bounds)
  proved require end <= bins.size, room >= 0
  claim are_bounds(bins, bounds)
  claim none_beat(bins, end, room, result.score.amount, result.score.packs)
  claim (result.counts is not none) == result.score.beats(rival)
  claim if result.counts is some(best) { is_found(bins, end, room, exact(best), result.score) }

  if end == 0 {
    score = Score { amount: 0, packs: 0 }
    return Finding { score, counts: if score.beats(rival) { List<i128>() } else { none } }
  }

  at = end - 1
  size = bins[at].size
  ceiling = room - room % tiers[at].divisor
  most = bins[at].up_to(ceiling / size)
  spare = ceiling - most * size
  tries = min(most, tiers[at].depth) + 1

  // A *gain* is a score less those `most` packs, so that it suits any room with as much to spare.
  needed = rival.plus(-most, size)
  known = known_bound(bounds, at, spare, tries, needed)
  var gain = known.gain, counts: List<i128>? = none
  for put_back in known.tried..tries {
    invariant are_bounds(bins, bounds) and none_gain(bins, at, spare, put_back, gain)
    invariant (counts is not none) == gain.beats(needed)
    invariant if counts is some(best) { is_gained(bins, at, spare, most, exact(best), gain) }

    to_beat = better_of(needed, gain)
    hope = best_hope(bins, at, most - put_back, ceiling, tiers[at].smallest).plus(-most, size)
    if not hope.beats(to_beat) {
      proof hope_covers(bins, at, spare, most, put_back, tries, gain, hope, better_of(gain, hope))
      gain = better_of(gain, hope)
      break
    }

    smaller_room = spare + put_back * size
    rest = search(bins, tiers, edit bounds, at, smaller_room, to_beat.plus(put_back, size))
    spec before = gain
    gain = better_of(gain, rest.score.plus(-put_back, size))
    proof try_covers(bins, at, spare, put_back, before, rest.score, gain)
    if rest.counts is some(smaller) {
      proof try_is_gained(bins, at, spare, most, put_back, before, exact(smaller), rest.score, gain)
      counts = smaller + [most - put_back]
    }
  }

  if at > 0 and known.tried < tries {
    bounds[(at, spare, tries)] = Bound { tried: tries, gain }
    bounds[(at, spare, none)] = Bound { tried: tries, gain }
  }

  proof tries_cover(bins, at, tiers[at], room, most, spare, gain)
  Finding { score: gain.plus(most, size), counts }
}

// A bound saves tries only if it rules them out. Otherwise this returns one that covers none.
fn known_bound(bounds: Bounds, at: Size, spare: i128, tries: i128, needed: Score) -> Bound {
  for kept_under in [some(tries), none] {
    if bounds.get((at, spare, kept_under)) is some(bound) and not bound.gain.beats(needed) {
      return bound
    }
  }

  Bound { tried: 0, gain: Score { amount: min(needed.amount, 0) - 1, packs: 0 } }
}

// No packs within `room` beat this, with up to `count` from the bin at `at` and none larger.
fn best_hope(bins: [Bin], at: Size, count: i128, room: i128, smallest: PackSize) -> Score {
  proved require are_in_order(bins), at < bins.size, count >= 0, room >= 0
  proved require is_smallest(bins, at + 1, smallest)
  claim none_beat_with(bins, at, count, room, result.amount, result.packs)

  amount = min(room, most_held(bins, at, count, room / smallest))
  packs = fewest_to_hold(bins, at, count, amount)
  prove every way: Way {
    if fits(bins, at + 1, way.counts, room) { way.counts.sum() <= room / smallest }
  } by {
    ways.packs_hold_at_least(bins, way.counts, smallest)
  }

  Score { amount, packs }
}

// The most that this many of those packs can hold.
fn most_held(bins: [Bin], at: Size, count: i128, packs: i128) -> i128 {
  proved require are_in_order(bins), at < bins.size, count >= 0, packs >= 0
  claim result >= 0 and hold_at_most(bins, at, count, packs, result)

  if packs <= count or at == 0 {
    proof one_size_holds_most(bins, at, count, packs)
    return min(packs, count) * bins[at].size
  }

  left = packs - count
  next = bins[at - 1].up_to(left)
  rest = most_held(bins, at - 1, next, left)
  proof largest_first_holds_most(bins, at, count, packs, next, rest)
  count * bins[at].size + rest
}

// It takes at least this many of those packs to hold `amount` or more.
fn fewest_to_hold(bins: [Bin], at: Size, count: i128, amount: i128) -> i128 {
  proved require are_in_order(bins), at < bins.size, count >= 0, amount >= 0
  claim take_at_least(bins, at, count, amount, result)

  left = amount - count * bins[at].size
  if left <= 0 or at == 0 {
    packs = packs_to_hold(amount, bins[at].size)
    proof one_size_takes_fewest(bins, at, count, amount, packs)
    return packs
  }

  next = bins[at - 1].up_to(left)
  rest = fewest_to_hold(bins, at - 1, next, left)
  proof largest_first_takes_fewest(bins, at, count, amount, next, rest)
  count + rest
}
