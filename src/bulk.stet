// Sets aside most of the packs for an enormous room, and adds them back to what's found for the
// rest of it.
part proofs/bulk

import big { Nat }
import ./answers { Packs }
import ./naturals { divide, nat, wide_int, wide_nat }
import ./scores { exact }
import ./stock { Bin }
import ./tiers { Tier, are_tiers, improved, is_depth, is_improved }
import ./ways {
  Way, amount_in, are_in_order, are_sizes_of, can_make, capacity, counts_of, fits, has_more_large,
  is_best_within, is_better, is_held, is_most_within, makes_none_between,
}

// Some packs that are set aside, and the rest of a room, which is small enough to search in.
pub type ReducedRoom { bulk: Bulk? = none, pub readonly rest: i128 }

// `count` packs from the bin at `at`, which hold `amount`.
data Bulk { at: Size, count: Nat, amount: Nat }

pub spec fn is_reduced(bins: [Bin], tiers: [Tier], room: Int, reduced: ReducedRoom) -> Bool {
  0 <= reduced.rest <= room and match reduced.bulk {
    some(bulk) => bulk.at < tiers.size
      and is_past_trades(bins, bulk.at, tiers[bulk.at].depth, reduced.rest)
      and bulk.amount.value() == bulk.count.value() * bins[bulk.at].size
      and room == reduced.rest + bulk.amount.value()
    none => makes_none_between(bins, reduced.rest, room + 1)
  }
}

pub spec fn ReducedRoom.amount_aside(self) -> Int {
  if @bulk is some(bulk) { bulk.amount.value() } else { 0 }
}

pub spec fn ReducedRoom.whole_counts(self, counts: [Int]) -> [Int] {
  if @bulk is some(bulk) and bulk.at < counts.size {
    counts.with_item_at(bulk.at, counts[bulk.at] + bulk.count.value())
  } else {
    counts
  }
}

pub fn ReducedRoom.new(bins: [Bin], tiers: [Tier], room: Nat) -> ReducedRoom {
  proved require are_in_order(bins), are_tiers(bins, tiers)
  claim is_reduced(bins, tiers, room.value(), result)

  at = bins.find_last_where(bin => bin.count is none) else {
    everything = wide_nat(total_held(bins))
    proof all_ways_fit(bins)
    return ReducedRoom {
      rest: wide_int(if room.compare(everything) < 0 { room } else { everything }),
    }
  }

  // All that the other sizes can't hold without a trade goes in the largest unlimited size. So most
  // of those packs can be set aside.
  size = bins[at].size
  kept = tiers[at].depth * size + total_held(bins[at + 1..])
  excess = room.checked_sub(wide_nat(kept)) else return ReducedRoom { rest: wide_int(room) }
  division = divide(excess, size)
  bulk = Bulk { at, count: division.quotient, amount: division.quotient.mul(nat(size)) }
  ReducedRoom { bulk, rest: kept + wide_int(division.remainder) }
}

fn total_held(bins: [Bin]) -> i128 {
  claim result == capacity(bins)

  var total: i128 = 0
  for bin in bins {
    total += i128(bin.count else panic("it's limited")) * bin.size
  }

  total
}

// Adds what was set aside to an amount that was found for the rest.
pub fn ReducedRoom.whole_amount(self, amount: i128) -> Nat {
  claim result.value() == amount + @amount_aside()

  if @bulk is some(bulk) { wide_nat(amount).add(bulk.amount) } else { wide_nat(amount) }
}

// Adds what was set aside to the counts that were found for the rest.
pub fn ReducedRoom.whole_packs(self, bins: [Bin], counts: [i128]) -> List<Packs> {
  proved require counts.size == bins.size
  claim are_sizes_of(bins, result) and counts_of(result) == @whole_counts(exact(counts))

  var packs =
    List.filled_by(bins.size, at => Packs { size: bins[at].size, count: wide_nat(counts[at]) })
  if @bulk is some(bulk) { packs[bulk.at].count = packs[bulk.at].count.add(bulk.count) }
  packs
}
