// The quantities that can't be filled.
import big { Nat }
import ./combinations { is_fillable }
import ./remainders { Table, starts_row }
import ./sizes { PackSize, Sizes, divides_all }

pub type Gaps =
  | no_gaps                          // every order can be filled
  | up_to(largest: Int, count: Int)  // every order above `largest` can be
  | endless(divisor: Int)            // only multiples of `divisor` can be

spec fn fills_all_above(sizes: [PackSize], amount: Int) -> Bool {
  every order: Nat {
    if order.value() > amount { is_fillable(sizes, order.value()) }
  }
}

pub spec fn are_gaps_of(sizes: [PackSize], gaps: Gaps) -> Bool {
  match gaps {
    :no_gaps => fills_all_above(sizes, -1)
    :up_to(largest, _) =>
      largest > 0 and not is_fillable(sizes, largest) and fills_all_above(sizes, largest)
    :endless(divisor) => divisor > 1 and every size in sizes { size % divisor == 0 }
  }
}

pub fn find_gaps(table: Table) -> Gaps {
  claim are_gaps_of(table.sizes.all, result)

  // If all sizes share a divisor above one, no largest unfillable order is claimed.
  claim every divisor: PackSize {
    if divisor > 1 and divides_all(divisor, table.sizes.all) { result is :endless(_) }
  }

  if table.sizes.divisor > 1 { return :endless(table.sizes.divisor) }

  // A row's last gap is one largest pack below the least amount that it fills.
  starts = table.least_amounts()
  last_to_start = starts.max() else panic("a table has a row for the remainder 0")
  largest = last_to_start - table.sizes.largest()
  proof combinations.zero_is_fillable(table.sizes.all)
  prove every order: Nat {
    if order.value() > largest { is_fillable(table.sizes.all, order.value()) }
  } by {
    row_goes_on(table.sizes, starts[order.value() % table.sizes.largest()], order.value())
  }

  if largest < 0 { :no_gaps } else { :up_to(largest, count_missed_multiples(table)) }
}

// Counts the multiples of the sizes' common divisor that can't be filled.
pub fn count_missed_multiples(table: Table) -> Int {
  table.least_amounts().sum(least => least / table.sizes.largest())
}

proof fn row_goes_on(sizes: Sizes, least: Int, amount: Int) {
  require sizes.divisor == 1, amount >= 0, amount > least - sizes.largest()
  require starts_row(sizes, amount % sizes.largest(), least)
  claim is_fillable(sizes.all, amount)

  spec count = amount / sizes.largest() - least / sizes.largest()
  prove amount == least + count * sizes.largest()
  combinations.more_packs_are_fillable(sizes.all, least, sizes.largest(), count)
}
