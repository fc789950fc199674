// Finds the nearest amounts that can be filled.
//
// They may be nearly a whole pack away. So the remainders are cut into blocks, and the search skips
// each block in which nothing can be filled yet.
import ./combinations { is_fillable, is_gap }
import ./gaps
import ./remainders { Table }
import ./sizes { PackSize, Sizes }

pub type Blocks {
  pub readonly sizes: Sizes,
  width: PackSize,   // how many remainders each block has
  least: List<Int>,  // for each block, the least amount that can be filled with one of them
}
  claim @least.size == @sizes.largest() / @width + 1
  claim every amount: Int {
    if amount >= 0 and is_fillable(@sizes.all, amount) {
      @least[amount % @sizes.largest() / @width] <= amount
    }
  }

pub fn Blocks.new(table: Table) -> Blocks {
  claim result.sizes == table.sizes

  sizes = table.sizes
  starts = table.least_amounts()

  // A search then takes about as many steps inside a block as from block to block.
  width = PackSize(starts.size.isqrt() * sizes.divisor)
  var least = List.filled(sizes.largest() / width + 1, Int.max_value())
  for done, start in starts {
    invariant every seen in starts[..done] { least[seen % sizes.largest() / width] <= seen }

    block = start % sizes.largest() / width
    least[block] = min(least[block], start)
  }

  prove every amount: Int {
    if amount >= 0 and is_fillable(sizes.all, amount) {
      least[amount % sizes.largest() / width] <= amount
    }
  } by {
    gaps.fillable_has_start(table, starts, amount)
  }

  Blocks { sizes, width, least }
}

// Both searches end within one smallest pack, since every multiple of it can be filled.
pub fn nearest_below(table: Table, blocks: Blocks, amount: Int) -> Int {
  proved require blocks.sizes == table.sizes, amount >= 0
  claim 0 <= result <= amount and is_fillable(table.sizes.all, result)
  claim is_gap(table.sizes.all, result + 1, amount + 1)

  var below = amount
  while not table.can_fill(below) { below = gap_around(table, blocks, below).start - 1 }
  below
}

pub fn nearest_above(table: Table, blocks: Blocks, amount: Int) -> Int {
  proved require blocks.sizes == table.sizes, amount >= 0
  claim result >= amount and is_fillable(table.sizes.all, result)
  claim is_gap(table.sizes.all, amount, result)

  var above = amount
  while not table.can_fill(above) { above = gap_around(table, blocks, above).end }
  above
}

data Gap { start: Int, end: Int }

// Returns more amounts that can't be filled, on each side of this one: its whole block if possible,
// and otherwise as far as the next multiples of the divisor.
fn gap_around(table: Table, blocks: Blocks, amount: Int) -> Gap {
  proved require blocks.sizes == table.sizes, amount >= 0, not is_fillable(table.sizes.all, amount)
  claim 0 < result.start <= amount < result.end
  claim is_gap(table.sizes.all, result.start, result.end)

  proof combinations.zero_is_fillable(table.sizes.all)
  largest = table.sizes.largest()
  remainder = amount % largest
  block = remainder / blocks.width
  start = amount - remainder % blocks.width
  end = min(start + blocks.width, amount - remainder + largest)
  if end <= blocks.least[block] {
    prove every other in start..end { other % largest / blocks.width == block }
    return Gap { start, end }
  }

  divisor = table.sizes.divisor
  multiple_below = (amount - 1) / divisor * divisor
  multiple_above = (amount / divisor + 1) * divisor
  proof remainders.gap_follows_multiple(table, multiple_below)
  proof remainders.gap_follows_multiple(table, multiple_above - divisor)
  Gap { start: multiple_below + 1, end: multiple_above }
}
