// How good some packs are. More screws are better, and then fewer packs.
import ./sizes { PackSize }

// What some packs add up to. A thousand full bins of large sizes hold more than an Int does.
pub data Score { amount: i128, packs: i128 }

pub fn Score.beats(self, other: Score) -> Bool {
  @amount > other.amount or @amount == other.amount and @packs < other.packs
}

pub fn better_of(a: Score, b: Score) -> Score {
  if b.beats(a) { b } else { a }
}

pub fn Score.plus(self, count: i128, size: PackSize) -> Score {
  Score { amount: @amount + count * size, packs: @packs + count }
}

// The counts as a claim's numbers, which have no limit.
pub spec fn exact(counts: [i128]) -> [Int] { counts.map(count => count) }
