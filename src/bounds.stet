// Remembers what searches have shown. Without this, a busy day can take minutes. Stock only
// shrinks, so a bound holds for later orders too.
import ./scores { Score }
import ./stock { Bin }
import ./ways { amount_in, fits, is_better }

// A day of dropped searches would otherwise fill the memory with bounds.
const most_bounds_kept = 1_000_000

// A search has taken all that it can from the bin at `at`, and has `spare` room left.
pub data Place { at: Size, spare: i128 }

// With fewer than `tried` of those packs put back, nothing gains more than `gain`.
pub data Bound { tried: i128, gain: Score }

data Visit { place: Place, tried: i128 }

// A place's latest bound suits a search with any number of tries, but it's often too loose for one
// with fewer or more. So a bound is still kept when one with another number replaces it.
pub type Bounds { latest: Map<Place, Bound>, replaced: Map<Visit, Score> }

// Some packs from the bins before `at`, in place of `put_back` from that one.
pub spec data Try { put_back: Int, counts: List<Int> }

pub spec fn is_no_gain(
  bins: [Bin],
  at: Size,
  spare: Int,
  put_back: Int,
  counts: [Int],
  gain: Score,
) -> Bool {
  at < bins.size
    and if fits(bins, at, counts, spare + put_back * bins[at].size) {
      not is_better(
        amount_in(bins, counts) - put_back * bins[at].size,
        counts.sum() - put_back,
        gain.amount,
        gain.packs,
      )
    }
}

pub spec fn none_gain(bins: [Bin], at: Size, spare: Int, tried: Int, gain: Score) -> Bool {
  opaque
  every one: Try {
    if 0 <= one.put_back < tried { is_no_gain(bins, at, spare, one.put_back, one.counts, gain) }
  }
}

pub spec fn is_bound(bins: [Bin], place: Place, tried: Int, gain: Score) -> Bool {
  tried >= 0 and none_gain(bins, place.at, place.spare, tried, gain)
}

pub spec fn are_bounds(bins: [Bin], bounds: Bounds) -> Bool {
  (every place, bound in bounds.latest { is_bound(bins, place, bound.tried, bound.gain) })
    and every visit, gain in bounds.replaced { is_bound(bins, visit.place, visit.tried, gain) }
}

pub fn Bounds.new() -> Bounds { Bounds { latest: Map(), replaced: Map() } }

pub fn Bounds.add(edit self, place: Place, bound: Bound) {
  if @latest.put(place, bound) is some(earlier) and earlier.tried != bound.tried {
    @replaced[Visit { place, tried: earlier.tried }] = earlier.gain
  }
}

// A bound saves tries only if it shows that they don't beat `needed`. If none does, this returns
// one that covers no tries.
pub inline fn Bounds.known(self, place: Place, tries: i128, needed: Score) -> Bound {
  if @latest.get(place) is some(latest) {
    if latest.tried != tries
        and @replaced.get(Visit { place, tried: tries }) is some(gain)
        and not gain.beats(needed) {
      return Bound { tried: tries, gain }
    }

    if not latest.gain.beats(needed) { return latest }
  }

  Bound { tried: 0, gain: Score { amount: min(needed.amount, 0) - 1, packs: 0 } }
}

pub fn Bounds.clear_if_full(edit self) {
  if @latest.size + @replaced.size > most_bounds_kept { self = Bounds.new() }
}

pub spec fn is_less_stock(before: [Bin], after: [Bin]) -> Bool {
  after.size == before.size and every at, bin in before {
    after[at].size == bin.size
      and (bin.count is not some(held) or after[at].count is some(rest) and rest <= held)
  }
}

pub proof fn bounds_outlast_stock(before: [Bin], after: [Bin], bounds: Bounds) {
  require are_bounds(before, bounds), is_less_stock(before, after)
  claim are_bounds(after, bounds)
}
