import ./helpers { sizes_of }
import ./model { SmallSizes, model_limit }

test "an amount can be filled just when the model says so" (sizes: SmallSizes) {
  table = Table.new(sizes_of(sizes))
  for amount, packs in model.fewest_packs(sizes) {
    expect table.can_fill(amount) == (packs is not none)
  }

  expect not table.can_fill(-sizes[0])
}

test "large sizes with a large common divisor need only a small table" {
  table = Table.new(sizes_of([2_000_000, 3_000_000, 7_000_000]))
  expect table.rows.size == 7
  expect table.can_fill(5_000_000)
  expect not table.can_fill(each(1_000_000, 5_000_001))
}

// Has room for all the recipes that these tests' orders need.
fn whole_table(sizes: [Int], largest_order: Int) -> Table {
  table = Table.new(sizes_of(sizes), largest_order, spare: 100_000)
  expect table.largest_order == largest_order
  table
}

fn all_counts(filling: Filling) -> List<Int> {
  var counts = filling.counts
  counts[counts.size - 1] += int(filling.bulk)
  counts
}

fn fewest_for(sizes: [Int], amount: Int) -> List<Int>? {
  whole_table(sizes, amount).fewest_packs(amount).map(all_counts)
}

test "taking the largest pack that fits isn't always best, or even possible" {
  expect fewest_for([1, 3, 4], 6) == [0, 2, 0]
  expect fewest_for([6, 9, 20], 21) == [2, 1, 0]
}

test "an order that's too small for its row's best recipe gets the next best" {
  // Eight packs of 9 reach the remainder 2 with the least slack, but they hold 72.
  expect fewest_for([1, 9, 10], 5) == [5, 0, 0]
  expect fewest_for([1, 9, 10], 62) == [2, 0, 6]
  expect fewest_for([1, 9, 10], 72) == [0, 8, 0]
}

test "of two ways with as few packs, the one with more of the largest is given" {
  expect fewest_for([2, 3, 4], 6) == [1, 0, 1]
  expect fewest_for([1, 4, 7], 8) == [1, 0, 1]
  expect fewest_for([1, 7, 10], 21) == [1, 0, 2]
}

type ModelAmount = Int where 0 <= it < model_limit

fn expect_fewest_packs(sizes: [Int], largest_order: Int) {
  table = whole_table(sizes, largest_order)
  largest = sizes.max() else panic("a test gave no sizes")
  all_fewest = model.fewest_packs(sizes)
  for amount, fewest in all_fewest {
    expect table.can_fill(amount) == (fewest is not none)
    if amount > largest_order { continue }
    found = table.fewest_packs(amount).map(all_counts)
    expect found.map(counts => counts.sum()) == fewest
    expect found?.last() == model.most_packs_of(largest, all_fewest, amount)
    if found is some(counts) {
      var total = 0
      for at, count in counts {
        expect count >= 0
        total += count * table.sizes.all[at]
      }

      expect total == amount
    }
  }
}

test "the packs add up, and are as few as the model's" (sizes: SmallSizes, limit: ModelAmount) {
  expect_fewest_packs(sizes.map(size => Int(size)), limit)
}

test "every set of sizes up to 8 agrees with the model" {
  for set in 1..1 << 8 {
    var sizes = List<Int>()
    for bit in 0..8 {
      if (set >> bit) % 2 == 1 { sizes.push(bit + 1) }
    }

    expect_fewest_packs(sizes, model_limit)
  }
}

test "sizes that need many recipes in a row only get those that the orders could use" {
  expect whole_table([1, 201, 400], 1_000_000).recipes.size > 20_000
  expect whole_table([1, 201, 400], 500).recipes.size < 600
}

test "a table stops short of the orders that it has no room for" {
  table = Table.new(sizes_of([1, 201, 400]), 1_000_000, spare: 1000)
  expect table.recipes.size <= 2 * 400 + 1000 and 500 < table.largest_order < 1_000_000
}
