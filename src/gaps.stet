// The quantities that can't be filled.
part proofs/gaps

import ./combinations { Amount, is_fillable }
import ./remainders { Table, starts_row }
import ./sizes { PackSize, Sizes, divides_all }

pub type Gaps =
  | no_gaps                          // every order can be filled
  | up_to(largest: Int, count: Int)  // every order above `largest` can be
  | endless(divisor: Int)            // only multiples of `divisor` can be

// Every multiple of `divisor` from `start` on can be filled.
pub spec fn fills_from(sizes: [PackSize], divisor: PackSize, start: Int) -> Bool {
  every amount: Amount {
    if amount.value >= start and amount.value % divisor == 0 { is_fillable(sizes, amount.value) }
  }
}

// The number of multiples of `divisor` below `end` that can't be filled.
pub spec fn missed_below(sizes: [PackSize], divisor: PackSize, end: Int) -> Int {
  range_list(0, end).count(amount => amount % divisor == 0 and not is_fillable(sizes, amount))
}

pub spec fn are_gaps_of(sizes: [PackSize], gaps: Gaps) -> Bool {
  match gaps {
    :no_gaps => fills_from(sizes, 1, 0)
    :up_to(largest, count) => largest > 0
      and not is_fillable(sizes, largest)
      and fills_from(sizes, 1, largest + 1)
      and count == missed_below(sizes, 1, largest + 1)
    :endless(divisor) => divisor > 1
      and (every size in sizes { size % divisor == 0 })
      and every other: PackSize {
        if divides_all(other, sizes) { other <= divisor }
      }
  }
}

pub fn find_gaps(table: Table) -> Gaps {
  claim are_gaps_of(table.sizes.all, result)

  // If all sizes share a divisor above one, no largest unfillable order is claimed.
  claim every divisor: PackSize {
    if divisor > 1 and divides_all(divisor, table.sizes.all) { result is :endless(_) }
  }

  if table.sizes.divisor > 1 { return :endless(table.sizes.divisor) }

  // A row's last gap is one largest pack below the least amount that it fills.
  starts = table.least_amounts()
  last_to_start = starts.max() else panic("a table has a row for the remainder 0")
  largest = last_to_start - table.sizes.largest()
  proof combinations.zero_is_fillable(table.sizes.all)
  proof rows_go_on(table.sizes, starts, max(largest + 1, 0))
  if largest < 0 { :no_gaps } else { :up_to(largest, count_missed_multiples(table)) }
}

// Counts the multiples of the sizes' common divisor that can't be filled.
pub fn count_missed_multiples(table: Table) -> Int {
  claim fills_from(table.sizes.all, table.sizes.divisor, table.repeats_from)
  claim every end: Int {
    if end >= 0 and fills_from(table.sizes.all, table.sizes.divisor, end) {
      result == missed_below(table.sizes.all, table.sizes.divisor, end)
    }
  }

  starts = table.least_amounts()
  proof rows_go_on(table.sizes, starts, table.repeats_from)
  count = starts.sum(least => least / table.sizes.largest())
  prove every end: Int {
    if end >= 0 and fills_from(table.sizes.all, table.sizes.divisor, end) {
      count == missed_below(table.sizes.all, table.sizes.divisor, end)
    }
  } by {
    all_missed_are_counted(table.sizes, starts, end)
  }

  count
}
