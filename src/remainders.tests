import ./helpers { sizes_of }
import ./model { SmallSizes }

test "an amount can be filled just when the model says so" (sizes: SmallSizes) {
  table = Table.new(sizes_of(sizes))
  for amount, packs in model.fewest_packs(sizes) {
    expect table.can_fill(amount) == (packs is not none)
  }

  expect not table.can_fill(-sizes[0])
}

test "large sizes with a large common divisor need only a small table" {
  table = Table.new(sizes_of([600_000_000, 900_000_000, 2_100_000_000]))
  expect table.rows.size == 7
  expect table.can_fill(1_500_000_000)
  expect not table.can_fill(each(300_000_000, 1_500_000_001))
}
