import ./helpers { sizes_of }
import ./model { SmallSizes, model_limit }
import ./naturals { nat }

fn retired(sizes: [Int], size: Int, shown: Size, orders: [Nat] = []) -> Retirement? {
  retire(Table.new(sizes_of(sizes)), PackSize(size), shown, orders)
}

test "a size that the others can make costs nothing" {
  expect retired([3, 5, 8], 8, 10)
    == Retirement { lost_count: 0, first_lost: [], gaps: :up_to(7, 4) }
}

test "the list stops at the last lost quantity, or at the number asked for" {
  expect retired([3, 4, 5], 4, 10)?.first_lost == [4, 7]
  expect retired([3, 4, 5], 4, 1)?.first_lost == [4]
  expect retired([3, 4, 5], 4, 0)?.lost_count == 2
}

test "the losses never end if the other sizes have a larger divisor" {
  expect retired([6, 9, 20], 20, 4)
    == Retirement { lost_count: none, first_lost: [20, 26, 29, 32], gaps: :endless(3) }
}

test "the losses end if the divisor stays the same, even above one" {
  expect retired([30, 40, 50], 40, 10)
    == Retirement { lost_count: 2, first_lost: [40, 70], gaps: :endless(10) }
}

test "an order is only lost if it can be filled today" {
  enormous = nat(10).pow(30)
  orders = [nat(43), enormous, nat(18), enormous.add(nat(2)), nat(20)]
  expect retired([6, 9, 20], 20, 0, orders)?.lost_orders == [enormous, nat(20)]
}

expect retired([7], 7, 10) is none

test "the lost quantities are the model's" (small: SmallSizes) {
  sizes = small.map(size => Int(size))
  orders = List.filled_by(model_limit, amount => nat(amount))
  before = model.fewest_packs(sizes)
  for size in sizes {
    others = sizes.filter(other => other != size)
    if others.is_empty() {
      expect retired(sizes, size, 10) is none
      continue
    }

    after = model.fewest_packs(others)
    var lost = List<Int>()
    for amount in 0..model_limit {
      if before[amount] is not none and after[amount] is none { lost.push(amount) }
    }

    // Losses that end do so in the first half of the model's range.
    is_endless = lost.any(amount => amount > model_limit / 2)
    expect retired(sizes, size, if is_endless { lost.size } else { model_limit }, orders)
      == Retirement {
        lost_count: if is_endless { none } else { lost.size },
        first_lost: lost,
        lost_orders: lost.map(amount => nat(amount)),
        gaps: find_gaps(Table.new(sizes_of(others))),
      }
  }
}
