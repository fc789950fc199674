// A slow and obvious model of the spec, which works through every amount in turn. It uses no
// divisors, no remainders and nothing of the program's.

pub const largest_small_size = 24

pub type SmallSize = Int where 1 <= it <= largest_small_size
pub type SmallSizes = List<SmallSize> where 1 <= it.size <= 6

// This is well past the last gap that small sizes can leave, which is below the largest's square.
pub const model_limit = 2 * largest_small_size * largest_small_size

// Returns the fewest packs that make each amount below `limit`, or none where no packs do.
pub fn fewest_packs(sizes: [Int], limit: Int = model_limit) -> List<Int?> {
  var fewest: List<Int?> = [0]
  for amount in 1..limit {
    smaller = sizes.filter(size => size <= amount).filter_map(size => fewest[amount - size])
    fewest.push(smaller.min().map(packs => packs + 1))
  }

  fewest
}

// Of the ways to make `amount` with the fewest packs, returns the most packs of `size` that any
// has. There's a way with `count` of them just when what they leave takes `count` fewer packs.
pub fn most_packs_of(size: Int, fewest: [Int?], amount: Int) -> Int? {
  total = try fewest[amount]
  for count in reverse 0..=amount / size {
    if fewest[amount - count * size] == total - count { return count }
  }

  none
}
