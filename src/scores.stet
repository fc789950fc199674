// How good some packs are. More screws are better, and then fewer packs.
import ./sizes { PackSize }
import ./stock { Bin }
import ./ways { amount_in, is_best_within }

// What some packs add up to. A thousand full bins of large sizes hold more than an Int does.
pub data Score { amount: i128, packs: i128 }

pub fn Score.beats(self, other: Score) -> Bool {
  @amount > other.amount or @amount == other.amount and @packs < other.packs
}

pub fn better_of(a: Score, b: Score) -> Score {
  if b.beats(a) { b } else { a }
}

pub fn Score.plus(self, count: i128, size: PackSize) -> Score {
  Score { amount: @amount + count * size, packs: @packs + count }
}

// What's known of the best packs within a *room*, which is an amount that they mustn't go over.
pub data Best {
  // No packs beat this. If there are any counts, it's just what the best packs score.
  score: Score,
  // How many of them are from each of the last bins. A search gives every count, and a window only
  // the last.
  counts: List<i128>,
}

// It has all the counts of the best packs from the first `end` bins.
pub spec fn is_best(bins: [Bin], end: Int, room: Int, best: Best) -> Bool {
  is_best_within(bins, end, exact(best.counts), room)
    and amount_in(bins, exact(best.counts)) == best.score.amount
}

// The counts as a claim's numbers, which have no limit.
pub spec fn exact(counts: [i128]) -> [Int] { counts.map(count => count) }
