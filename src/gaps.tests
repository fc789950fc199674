import ./helpers { sizes_of }
import ./model { SmallSizes, largest_small_size, model_limit }

fn gaps_of(sizes: [Int]) -> Gaps { find_gaps(Table.new(sizes_of(sizes))) }

expect gaps_of([6, 9, 20]) == :up_to(43, 22)
expect gaps_of([6, 10, 15]) == :up_to(29, 15)
expect gaps_of([2, 3]) == :up_to(1, 1)
expect gaps_of([1]) == :no_gaps
expect gaps_of([1, 7]) == :no_gaps
expect gaps_of([7]) == :endless(7)
expect gaps_of([12, 18, 30]) == :endless(6)

test "two sizes follow Sylvester's formulas" {
  (a, b) = each((3, 5), (100, 101), (7, 10_000), (9973, 10_007))
  expect gaps_of([a, b]) == :up_to(a * b - a - b, (a - 1) * (b - 1) / 2)
}

test "the gaps are the model's" (small: SmallSizes) {
  sizes = small.map(size => Int(size))
  fewest = model.fewest_packs(sizes)
  var missed = List<Int>(), divisor = 1
  for amount in 0..model_limit {
    if fewest[amount] is none { missed.push(amount) }
  }

  for d in 2..=largest_small_size {
    if sizes.all(size => size % d == 0) { divisor = d }
  }

  if divisor > 1 {
    expect gaps_of(sizes) == :endless(divisor)
  } else if missed.last() is some(largest) {
    expect gaps_of(sizes) == :up_to(largest, missed.size)
  } else {
    expect gaps_of(sizes) == :no_gaps
  }
}
