// The quantities that can't be filled.
import ./remainders { Table }

pub type Gaps =
  | no_gaps                          // every order can be filled
  | up_to(largest: Int, count: Int)  // every order above `largest` can be
  | endless(divisor: Int)            // only multiples of `divisor` can be

pub fn find_gaps(table: Table) -> Gaps {
  if table.sizes.divisor > 1 { return :endless(table.sizes.divisor) }

  // A row's last gap is one largest pack below the least amount that it fills.
  last_to_start = table.least_amounts().max() else panic("a table has a row for the remainder 0")
  largest = last_to_start - table.sizes.largest()
  if largest < 0 { :no_gaps } else { :up_to(largest, count_missed_multiples(table)) }
}

// Counts the multiples of the sizes' common divisor that can't be filled.
pub fn count_missed_multiples(table: Table) -> Int {
  table.least_amounts().sum(least => least / table.sizes.largest())
}
