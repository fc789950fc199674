import ./helpers { sizes_of }
import ./model { SmallSizes, model_limit }

fn expect_nearest(sizes: [Int], limit: Int) {
  table = Table.new(sizes_of(sizes))
  blocks = Blocks.new(table)
  fewest = model.fewest_packs(sizes, limit + sizes[0])
  for amount in 0..limit {
    expect nearest_below(table, blocks, amount)
      == fewest[..amount + 1].find_last_where(packs => packs is not none)
    expect nearest_above(table, blocks, amount)
      == fewest[amount..].find_where(packs => packs is not none).map(at => amount + at)
  }
}

test "the nearest amounts are the model's" (sizes: SmallSizes) {
  expect_nearest(sizes.map(size => Int(size)), model_limit)
}

test "the blocks may fit the largest size exactly, or leave a short one" {
  sizes: List<Int> = each([97, 100], [97, 101], [61, 120], [183, 300, 363], [500])
  expect_nearest(sizes, 12_000)
}
