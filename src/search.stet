// Searches the stock for the best packs within a room.
//
// It takes as many of the largest size as it can, and fills the rest from the smaller sizes in the
// same way. Then it puts those large packs back one at a time, for as long as that might do better.
part proofs/search

import ./bounds { Bound, Bounds, Place, Try, are_bounds, is_no_gain, none_gain }
import ./hopes { best_hope, most_that_fit, none_beat_with }
import ./scores { Best, Score, better_of, exact, is_best }
import ./stock { Bin }
import ./tiers {
  Tier, are_tiers, ceiling_of, improved, is_depth, is_improved, is_tier, way_is_under_ceiling,
}
import ./ways {
  Way, amount_in, are_in_order, fits, has_more_large, holds, is_better, is_held, none_beat,
  wins_ties,
}

// Returns the best packs within `room` from the first `end` bins, or none if finding them would
// take more than `most_tries`.
pub fn search(
  bins: [Bin],
  tiers: [Tier],
  edit bounds: Bounds,
  end: Size,
  room: i128,
  most_tries: i128,
) -> Best? {
  proved require are_in_order(bins), are_tiers(bins, tiers), are_bounds(bins, bounds)
  proved require end <= bins.size, room >= 0
  claim are_bounds(bins, bounds)
  claim if result is some(best) { is_best(bins, end, room, best) }
  claim result is not none or end > 0

  // Even taking no packs beats this.
  nothing = Score { amount: -1, packs: 0 }
  proof no_packs_fit(bins, end, room)
  var patience = most_tries
  best = try_to_beat(bins, tiers, edit bounds, edit patience, end, room, nothing)
  if best is none { bounds.clear_if_full() }
  best
}

// Looks in the first `end` bins for the best packs within `room`. It only gives their counts if
// they beat `rival`. Each try takes one from `patience`, and it returns none if that runs out.
fn try_to_beat(
  bins: [Bin],
  tiers: [Tier],
  edit bounds: Bounds,
  edit patience: i128,
  end: Size,
  room: i128,
  rival: Score,
) -> Best? {
  proved require are_in_order(bins), are_tiers(bins, tiers), are_bounds(bins, bounds)
  proved require end <= bins.size, room >= 0
  claim are_bounds(bins, bounds)
  claim if result is some(best) {
    none_beat(bins, end, room, best.score.amount, best.score.packs)
      and if best.score.beats(rival) { is_found(bins, end, room, exact(best.counts), best.score) }
  }

  claim result is not none or end > 0

  if end == 0 {
    return Best { score: Score { amount: 0, packs: 0 }, counts: [] }
  }

  at = end - 1
  size = bins[at].size
  ceiling = tiers[at].ceiling(room)
  most = bins[at].up_to(ceiling / size)
  spare = ceiling - most * size
  most_packs = most_that_fit(bins, at, ceiling)
  tries = min(most, tiers[at].depth) + 1

  // A *gain* is a score less those `most` packs, so that it suits any room with as much to spare.
  needed = rival.plus(-most, size)
  place = Place { at, spare }
  known = bounds.known(place, tries, needed)
  var gain = known.gain, counts = List<i128>()
  for put_back in known.tried..tries {
    invariant are_bounds(bins, bounds) and none_gain(bins, at, spare, put_back, gain)
    invariant if gain.beats(needed) { is_gained(bins, at, spare, most, exact(counts), gain) }

    if patience == 0 { return none }
    patience -= 1
    to_beat = better_of(needed, gain)
    hope = best_hope(bins, at, most - put_back, ceiling, most_packs).plus(-most, size)
    if not hope.beats(to_beat) {
      proof hope_covers(bins, at, spare, most, put_back, tries, gain, hope, better_of(gain, hope))
      gain = better_of(gain, hope)
      break
    }

    smaller_room = spare + put_back * size
    smaller_rival = to_beat.plus(put_back, size)
    rest = try try_to_beat(bins, tiers, edit bounds, edit patience, at, smaller_room, smaller_rival)
    spec before = gain
    gain = better_of(gain, rest.score.plus(-put_back, size))
    proof try_covers(bins, at, spare, put_back, before, rest.score, gain)
    if rest.score.beats(smaller_rival) {
      spec smaller = exact(rest.counts)
      proof try_is_gained(bins, at, spare, most, put_back, before, smaller, rest.score, gain)
      counts = rest.counts + [most - put_back]
    }
  }

  if at > 0 and known.tried < tries { bounds.add(place, Bound { tried: tries, gain }) }
  proof tries_cover(bins, at, tiers[at], room, most, spare, gain)
  Best { score: gain.plus(most, size), counts }
}
