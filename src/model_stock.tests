// A slow and obvious model of the stock, which tries every count of every size for every amount.
import ./model { SmallSize, largest_small_size }

pub type SmallCount = Int where 0 <= it <= 30
pub data DrawnBin { size: SmallSize, count: SmallCount? }
pub type DrawnStock = List<DrawnBin> where 1 <= it.size <= 6
pub type SmallOrder = Int where 0 <= it <= 200

// A size with no count is unlimited.
pub data Held { size: Int, count: Int? }

// Each size once, smallest first.
pub fn held_in(drawn: [DrawnBin]) -> List<Held> {
  var stock = drawn.map(bin => Held { size: bin.size, count: bin.count.map(count => Int(count)) })
  stock.sort_by(held => held.size)
  stock.dedup_by(held => held.size)
  stock
}

// Returns the best count of each size for each amount below `limit`, or none where the stock
// doesn't make it.
pub fn best_ways(stock: [Held], limit: Int) -> List<List<Int>?> {
  var ways: List<List<Int>?> = List.filled(limit, none)
  ways[0] = List<Int>()
  for held in stock {
    ways = List.filled_by(limit, amount => best_with(held, ways, amount))
  }

  ways
}

// A tie goes to the later way, which has more of this size.
fn best_with(held: Held, smaller_ways: [List<Int>?], amount: Int) -> List<Int>? {
  var best: List<Int>? = none
  for count in 0..=min(amount / held.size, held.count else amount) {
    rest = smaller_ways[amount - count * held.size] else continue
    if best is not some(other) or rest.sum() + count <= other.sum() { best = rest + [count] }
  }

  best
}

// What an order gets. It's unfilled if there are no counts.
pub data Served { counts: List<Int>?, below: Int?, above: Int? }

// Serves one order, and takes its packs from the stock.
pub fn serve_from(edit stock: [Held], order: Int) -> Served {
  // This looks much further than the nearest amount above can be.
  ways = best_ways(stock, order + 3 * largest_small_size)
  if ways[order] is some(counts) {
    for at, count in counts { stock[at].count = stock[at].count.map(held => held - count) }
    return Served { counts, below: none, above: none }
  }

  var below: Int? = none, above: Int? = none
  for amount, way in ways {
    if way is none { continue }
    if 0 < amount < order { below = amount }
    if amount > order and above is none { above = amount }
  }

  Served { counts: none, below, above }
}
