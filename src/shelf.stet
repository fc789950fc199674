// Keeps the stock, and finds the best packs that it has for an amount.
//
// A table of remainders takes every size as endless, and the stock changes with each order. So this
// searches instead. That's usually the quickest way by far, but on some shelves it would take
// minutes. So a search is dropped once it has taken about as long as a Window would, and that's
// made in its place.
import big { Nat }
import ./answers { Packs }
import ./bounds { Bounds, are_bounds, bounds_outlast_stock }
import ./bulk { ReducedRoom }
import ./naturals { int }
import ./scores { Best, exact, is_best }
import ./search { search }
import ./stock { Bin, Count }
import ./tiers { Tier, are_tiers, tiers_of }
import ./ways {
  amount_in, are_in_order, are_sizes_of, counts_of, is_best_within, is_held, is_left,
  is_most_within,
}
import ./window { Room, Window, is_outline }

// A try of the search takes about as long as a window does to compare this many prices.
const prices_per_try = 100

// No search is dropped before this many tries, as even the smallest window takes some setting up.
const least_patience = 1000

pub type Shelf {
  pub readonly bins: List<Bin>,
  tiers: List<Tier>,
  bounds: Bounds,
  window: Window? = none,  // the last that was made of all the bins, perhaps when they held more
}
  claim are_in_order(@bins) and are_tiers(@bins, @tiers) and are_bounds(@bins, @bounds)

pub fn Shelf.new(bins: [Bin]) -> Shelf {
  proved require are_in_order(bins)
  claim result.bins == bins

  Shelf { bins, tiers: tiers_of(bins), bounds: Bounds.new() }
}

// Takes some packs from each bin.
pub fn Shelf.remove(edit self, packs: [Packs]) {
  proved require packs.size == @bins.size, is_held(@bins, counts_of(packs))
  claim is_left(old @bins, counts_of(packs), @bins)

  spec before = @bins
  @bins = List.filled_by(@bins.size, at => Bin {
    size: @bins[at].size,
    count: @bins[at].count.map(held => Count(held - int(packs[at].count))),
  })

  @tiers = tiers_of(@bins)
  proof bounds_outlast_stock(before, @bins, @bounds)
}

// How many packs of each size, smallest first, and what they add up to.
pub data Selection { packs: List<Packs>, amount: Nat }

pub spec fn is_selected(bins: [Bin], room: Int, selection: Selection) -> Bool {
  are_sizes_of(bins, selection.packs)
    and is_best_within(bins, bins.size, counts_of(selection.packs), room)
    and selection.amount.value() == amount_in(bins, counts_of(selection.packs))
}

// Returns the packs that come nearest to `room` without going over. Of those it returns the fewest,
// and then the most of the largest size, of the next largest, and so on.
pub fn Shelf.best_within(edit self, room: Nat) -> Selection {
  claim @bins == old @bins and is_selected(@bins, room.value(), result)

  reduced = ReducedRoom.new(@bins, @tiers, room)
  best = @best_of(@bins.size, reduced.rest)
  proof bulk.whole_is_best(@bins, @tiers, room.value(), reduced, exact(best.counts))
  Selection {
    packs: reduced.whole_packs(@bins, best.counts),
    amount: reduced.whole_amount(best.score.amount),
  }
}

// Returns just what those packs add up to, which can take far less work.
pub fn Shelf.most_within(edit self, room: Nat) -> Nat {
  claim @bins == old @bins and is_most_within(@bins, room.value(), result.value())

  reduced = ReducedRoom.new(@bins, @tiers, room)
  amount = @look_for(@bins.size, reduced.rest).score.amount
  proof bulk.whole_is_most(@bins, @tiers, room.value(), reduced, amount)
  reduced.whole_amount(amount)
}

// Returns the best packs within `room` from the first `end` bins.
fn Shelf.best_of(edit self, end: Size, room: i128) -> Best {
  proved require end <= @bins.size, room >= 0
  claim @bins == old @bins and @tiers == old @tiers and is_best(@bins, end, room, result)

  best = @look_for(end, room)
  proof window.outline_is_last_count(@bins, end, room, best)
  if best.counts.size == end { return best }

  last_count = best.counts[0]
  rest = @best_of(end - 1, best.score.amount - last_count * @bins[end - 1].size)
  spec smaller = exact(rest.counts)
  proof window.outline_is_completed(@bins, end, room, best, smaller)
  counts = rest.counts + [last_count]
  prove exact(counts) == smaller + [last_count]
  Best { score: best.score, counts }
}

// A search finds all the best packs, and a window only outlines them.
fn Shelf.look_for(edit self, end: Size, room: i128) -> Best {
  proved require end <= @bins.size, room >= 0
  claim @bins == old @bins and @tiers == old @tiers
  claim is_best(@bins, end, room, result) or is_outline(@bins, end, room, result)

  if @ask_kept_window(end, room) is some(outline) { return outline }

  most_tries = patience_for(@bins[..end], room)
  if search(@bins, @tiers, edit @bounds, end, room, most_tries) is some(best) { return best }

  @ask_new_window(end, room)
}

// How many tries take about as long as the window that they may save.
fn patience_for(bins: [Bin], room: i128) -> i128 {
  least_patience + window.cost_of(bins, room) / prices_per_try
}

// Returns none unless the last window was made of just this stock, and reaches this room.
fn Shelf.ask_kept_window(self, end: Size, room: i128) -> Best? {
  claim if result is some(outline) { is_outline(@bins, end, room, outline) }

  if @window is some(kept) and kept.end == end and kept.bins == @bins {
    kept.best_within(room)
  } else {
    none
  }
}

// A window of all the bins is kept, since an unfilled order goes on to ask about nearby rooms.
fn Shelf.ask_new_window(edit self, end: Size, room: i128) -> Best {
  proved require 0 < end <= @bins.size
  claim @bins == old @bins and @tiers == old @tiers and is_outline(@bins, end, room, result)

  made = Window.around(@bins, end, Room(room))
  outline = made.best_within(room) else panic("the stock comes within one pack of the room")
  if end == @bins.size { @window = made }
  outline
}
