// What dropping one size would cost.
import big { Nat }
import ./gaps { Gaps, count_missed_multiples, find_gaps }
import ./orders { can_fill_order }
import ./remainders { Table }
import ./sizes { PackSize }

// A quantity is lost if it can be filled today, and couldn't be without the size.
pub data Retirement {
  lost_count: Int?,             // none if the lost quantities never end
  first_lost: List<Int>,        // smallest first
  lost_orders: List<Nat> = [],  // the given orders that are lost
  gaps: Gaps,                   // of the sizes that remain
}

// Lists up to `shown` lost quantities. Returns none if no other size would remain.
pub fn retire(today: Table, size: PackSize, shown: Size, orders: [Nat] = []) -> Retirement? {
  after = Table.new(try today.sizes.without(size))
  lost_count = count_lost(today, after)
  Retirement {
    lost_count,
    first_lost: list_lost(today, after, min(shown, lost_count else shown)),
    lost_orders: orders.filter(
      order => can_fill_order(today, order) and not can_fill_order(after, order)
    ),
    gaps: find_gaps(after),
  }
}

fn count_lost(today: Table, after: Table) -> Int? {
  // Today, every large enough multiple of the divisor can be filled. A larger divisor misses most.
  if after.sizes.divisor != today.sizes.divisor { return none }
  count_missed_multiples(after) - count_missed_multiples(today)
}

// Returns the first `count` lost quantities, so there have to be that many. Taking a pack out of a
// lost quantity gives a smaller one, so each is found within one largest pack of the one before.
fn list_lost(today: Table, after: Table, count: Int) -> List<Int> {
  var lost = List<Int>(), amount = 0
  while lost.size < count {
    if today.can_fill(amount) and not after.can_fill(amount) { lost.push(amount) }
    amount += today.sizes.divisor
  }

  lost
}
