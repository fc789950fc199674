// Finds the best packs that the stock has for an amount.
//
// A table of remainders takes every size as endless, and the stock changes with each order. So this
// searches instead. It takes as many of the largest size as it can, and fills the rest from the
// smaller sizes in the same way. Then it puts those large packs back one at a time, for as long as
// that might do better.
//
// That's usually the quickest way by far, but on some shelves it would take minutes. So a search is
// dropped once it has taken about as long as a Window would, and that's made instead.
part proofs/shelf

import big { Nat }
import ./answers { Packs }
import ./bounds {
  Bound, Bounds, Place, Try, are_bounds, bounds_outlast_stock, is_no_gain, none_gain,
}
import ./bulk { ReducedRoom }
import ./hopes { best_hope, most_that_fit, none_beat_with }
import ./naturals { int }
import ./scores { Best, Score, better_of, exact, is_best }
import ./sizes { PackSize }
import ./stock { Bin, Count }
import ./tiers {
  Tier, are_tiers, ceiling_of, improved, is_depth, is_improved, is_tier, tiers_of,
  way_is_under_ceiling,
}
import ./ways {
  Way, amount_in, are_in_order, are_sizes_of, counts_of, fits, has_more_large, holds,
  is_best_within, is_better, is_held, is_left, is_most_within, none_beat, wins_ties,
}
import ./window { Room, Window, is_outline }

// A try of the search takes about as long as a window does to compare this many prices.
const prices_per_try = 100

// No search is dropped before this many tries, as even the smallest window takes some setting up.
const least_patience = 1000

pub type Shelf {
  pub readonly bins: List<Bin>,
  tiers: List<Tier>,
  bounds: Bounds,
  window: Window? = none,  // the last that was made of all the bins, perhaps when they held more
}
  claim are_in_order(@bins) and are_tiers(@bins, @tiers) and are_bounds(@bins, @bounds)

pub fn Shelf.new(bins: [Bin]) -> Shelf {
  proved require are_in_order(bins)
  claim result.bins == bins

  Shelf { bins, tiers: tiers_of(bins), bounds: Bounds.new() }
}

// Takes some packs from each bin.
pub fn Shelf.remove(edit self, packs: [Packs]) {
  proved require packs.size == @bins.size, is_held(@bins, counts_of(packs))
  claim is_left(old @bins, counts_of(packs), @bins)

  spec before = @bins
  @bins = List.filled_by(@bins.size, at => Bin {
    size: @bins[at].size,
    count: @bins[at].count.map(held => Count(held - int(packs[at].count))),
  })

  @tiers = tiers_of(@bins)
  proof bounds_outlast_stock(before, @bins, @bounds)
}

// How many packs of each size, smallest first, and what they add up to.
pub data Selection { packs: List<Packs>, amount: Nat }

pub spec fn is_selected(bins: [Bin], room: Int, selection: Selection) -> Bool {
  are_sizes_of(bins, selection.packs)
    and is_best_within(bins, bins.size, counts_of(selection.packs), room)
    and selection.amount.value() == amount_in(bins, counts_of(selection.packs))
}

// Returns the packs that come nearest to `room` without going over. Of those it returns the fewest,
// and then the most of the largest size, of the next largest, and so on.
pub fn Shelf.best_within(edit self, room: Nat) -> Selection {
  claim @bins == old @bins and is_selected(@bins, room.value(), result)

  reduced = ReducedRoom.new(@bins, @tiers, room)
  best = @best_of(@bins.size, reduced.rest)
  proof bulk.whole_is_best(@bins, @tiers, room.value(), reduced, exact(best.counts))
  Selection {
    packs: reduced.whole_packs(@bins, best.counts),
    amount: reduced.whole_amount(best.score.amount),
  }
}

// Returns just what those packs add up to, which can take far less work.
pub fn Shelf.most_within(edit self, room: Nat) -> Nat {
  claim @bins == old @bins and is_most_within(@bins, room.value(), result.value())

  reduced = ReducedRoom.new(@bins, @tiers, room)
  amount = @look_for(@bins.size, reduced.rest).score.amount
  proof bulk.whole_is_most(@bins, @tiers, room.value(), reduced, amount)
  reduced.whole_amount(amount)
}

// Returns the best packs within `room` from the first `end` bins.
fn Shelf.best_of(edit self, end: Size, room: i128) -> Best {
  proved require end <= @bins.size, room >= 0
  claim @bins == old @bins and @tiers == old @tiers and is_best(@bins, end, room, result)

  best = @look_for(end, room)
  proof window.outline_is_last_count(@bins, end, room, best)
  if best.counts.size == end { return best }

  last_count = best.counts[0]
  rest = @best_of(end - 1, best.score.amount - last_count * @bins[end - 1].size)
  spec smaller = exact(rest.counts)
  proof window.outline_is_completed(@bins, end, room, best, smaller)
  counts = rest.counts + [last_count]
  prove exact(counts) == smaller + [last_count]
  Best { score: best.score, counts }
}

// A search finds all the best packs, and a window only outlines them.
fn Shelf.look_for(edit self, end: Size, room: i128) -> Best {
  proved require end <= @bins.size, room >= 0
  claim @bins == old @bins and @tiers == old @tiers
  claim is_best(@bins, end, room, result) or is_outline(@bins, end, room, result)

  if @window is some(kept)
      and kept.end == end
      and kept.bins == @bins
      and kept.best_within(room) is some(outline) {
    return outline
  }

  var patience = least_patience + window.cost_of(@bins[..end], room) / prices_per_try
  nothing = Score { amount: -1, packs: 0 }
  if search(@bins, @tiers, edit @bounds, edit patience, end, room, nothing) is some(best) {
    return best
  }

  @bounds.clear_if_full()
  made = Window.around(@bins, end, Room(room))
  outline = made.best_within(room) else panic("the stock comes within one pack of the room")
  if end == @bins.size { @window = made }
  outline
}

// Looks in the first `end` bins for the best packs within `room`. It only gives their counts if
// they beat `rival`. Each try takes one from `patience`, and it returns none if that runs out.
fn search(
  bins: [Bin],
  tiers: [Tier],
  edit bounds: Bounds,
  edit patience: i128,
  end: Size,
  room: i128,
  rival: Score,
) -> Best? {
  proved require are_in_order(bins), are_tiers(bins, tiers), are_bounds(bins, bounds)
  proved require end <= bins.size, room >= 0
  claim are_bounds(bins, bounds)
  claim if result is some(best) {
    none_beat(bins, end, room, best.score.amount, best.score.packs)
      and if best.score.beats(rival) { is_found(bins, end, room, exact(best.counts), best.score) }
  }

  claim result is not none or end > 0

  if end == 0 {
    return Best { score: Score { amount: 0, packs: 0 }, counts: [] }
  }

  at = end - 1
  size = bins[at].size
  ceiling = tiers[at].ceiling(room)
  most = bins[at].up_to(ceiling / size)
  spare = ceiling - most * size
  most_packs = most_that_fit(bins, at, ceiling)
  tries = min(most, tiers[at].depth) + 1

  // A *gain* is a score less those `most` packs, so that it suits any room with as much to spare.
  needed = rival.plus(-most, size)
  place = Place { at, spare }
  known = bounds.known(place, tries, needed)
  var gain = known.gain, counts = List<i128>()
  for put_back in known.tried..tries {
    invariant are_bounds(bins, bounds) and none_gain(bins, at, spare, put_back, gain)
    invariant if gain.beats(needed) { is_gained(bins, at, spare, most, exact(counts), gain) }

    if patience == 0 { return none }
    patience -= 1
    to_beat = better_of(needed, gain)
    hope = best_hope(bins, at, most - put_back, ceiling, most_packs).plus(-most, size)
    if not hope.beats(to_beat) {
      proof hope_covers(bins, at, spare, most, put_back, tries, gain, hope, better_of(gain, hope))
      gain = better_of(gain, hope)
      break
    }

    smaller_room = spare + put_back * size
    smaller_rival = to_beat.plus(put_back, size)
    rest = try search(bins, tiers, edit bounds, edit patience, at, smaller_room, smaller_rival)
    spec before = gain
    gain = better_of(gain, rest.score.plus(-put_back, size))
    proof try_covers(bins, at, spare, put_back, before, rest.score, gain)
    if rest.score.beats(smaller_rival) {
      spec smaller = exact(rest.counts)
      proof try_is_gained(bins, at, spare, most, put_back, before, smaller, rest.score, gain)
      counts = rest.counts + [most - put_back]
    }
  }

  if at > 0 and known.tried < tries { bounds.add(place, Bound { tried: tries, gain }) }
  proof tries_cover(bins, at, tiers[at], room, most, spare, gain)
  Best { score: gain.plus(most, size), counts }
}
