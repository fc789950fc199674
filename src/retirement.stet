// What dropping one size would cost.
part proofs/retirement

import big { Nat }
import ./combinations { Amount, Combination, is_fillable, makes }
import ./gaps { Gaps, are_gaps_of, count_missed_multiples, fills_from, find_gaps, missed_below }
import ./orders { can_fill_order }
import ./remainders { Table }
import ./sizes { PackSize, divides_all }

pub data Retirement {
  lost_count: Int?,             // none if the lost quantities never end
  first_lost: List<Int>,        // smallest first
  lost_orders: List<Nat> = [],  // the given orders that are lost
  gaps: Gaps,                   // of the sizes that remain
}

// A quantity is lost if it can be filled today, and couldn't be without the size.
spec fn is_lost(sizes: [PackSize], retired: PackSize, amount: Int) -> Bool {
  is_fillable(sizes, amount) and not is_fillable(sizes.filter(size => size != retired), amount)
}

// Each is lost, they're in order, and no lost quantity is skipped on the way to the last.
spec fn are_first_lost(sizes: [PackSize], retired: PackSize, listed: [Int]) -> Bool {
  (every amount in listed { is_lost(sizes, retired, amount) })
    and (every at in 1..listed.size { listed[at - 1] < listed[at] })
    and every amount in 0..(listed.last() else 0) {
      if is_lost(sizes, retired, amount) { listed.has(amount) }
    }
}

// Either `count` quantities are lost below some end and none after it, or there's no count and one
// is lost at every step forever.
spec fn is_lost_count(sizes: [PackSize], retired: PackSize, count: Int?) -> Bool {
  match count {
    some(total) => any end: Int {
      total == range_list(0, end).count(amount => is_lost(sizes, retired, amount))
        and every amount: Amount {
          if amount.value >= end { not is_lost(sizes, retired, amount.value) }
        }
    }
    none => any step: PackSize {
      every steps: Amount {
        if steps.value >= 0 { is_lost(sizes, retired, retired + steps.value * step) }
      }
    }
  }
}

pub spec fn is_cost(
  sizes: [PackSize],
  retired: PackSize,
  shown: Size,
  orders: [Nat],
  cost: Retirement,
) -> Bool {
  is_lost_count(sizes, retired, cost.lost_count)
    and are_gaps_of(sizes.filter(other => other != retired), cost.gaps)
    and are_first_lost(sizes, retired, cost.first_lost)
    and cost.first_lost.size == min(shown, cost.lost_count else shown)
    and cost.lost_orders == orders.filter(order => is_lost(sizes, retired, order.value()))
}

// A quantity that's lost is a gap for the sizes that remain.
pub spec fn losses_leave_gaps(cost: Retirement) -> Bool {
  cost.lost_count == 0 or cost.gaps is not :no_gaps
}

// Lists up to `shown` lost quantities. Returns none if no other size would remain.
pub fn retire(today: Table, size: PackSize, shown: Size, orders: [Nat] = []) -> Retirement? {
  claim (result is none) == every other in today.sizes.all { other == size }
  claim if result is some(cost) { is_cost(today.sizes.all, size, shown, orders, cost) }
  claim if result is some(cost) { losses_leave_gaps(cost) }

  after = Table.new(try today.sizes.without(size))
  lost_count = count_lost(today, size, after)
  gaps = find_gaps(after)
  proof same_gaps(after.sizes.all, today.sizes.all.filter(other => other != size), gaps)
  proof no_gaps_lose_nothing(today.sizes.all, size, lost_count, gaps)
  Retirement {
    lost_count,
    first_lost: list_lost(today, size, after, min(shown, lost_count else shown)),
    lost_orders: lost_among(today, size, after, orders),
    gaps,
  }
}

fn lost_among(today: Table, size: PackSize, after: Table, orders: [Nat]) -> List<Nat> {
  proved require is_without(today, size, after)
  claim result == orders.filter(order => is_lost(today.sizes.all, size, order.value()))

  prove every order in orders {
    is_lost(today.sizes.all, size, order.value())
      == (is_fillable(today.sizes.all, order.value())
        and not is_fillable(after.sizes.all, order.value()))
  } by {
    lost_by_tables(today, size, after, order.value())
  }

  orders.filter(order => can_fill_order(today, order) and not can_fill_order(after, order))
}

fn count_lost(today: Table, size: PackSize, after: Table) -> Int? {
  proved require is_without(today, size, after)
  claim is_lost_count(today.sizes.all, size, result)

  // Today, every large enough multiple of the divisor can be filled. A larger divisor misses most.
  if after.sizes.divisor != today.sizes.divisor {
    proof losses_never_end(today, size, after)
    return none
  }

  count = count_missed_multiples(after) - count_missed_multiples(today)
  proof losses_end(today, size, after, max(max(today.repeats_from, after.repeats_from), 0), count)
  count
}

// Returns the first `count` lost quantities, so there have to be that many. Each is the retired
// size itself or one pack more than another, so only those are tried.
fn list_lost(today: Table, size: PackSize, after: Table, count: Size) -> List<Int> {
  proved require is_without(today, size, after)
  claim result.size == count and are_first_lost(today.sizes.all, size, result)

  spec sizes = today.sizes.all
  var lost = List<Int>(), waiting = Heap<Int>.of([size], is_less)
  while lost.size < count {
    // No lost quantity has been skipped so far.
    invariant lost.size <= count and are_first_lost(sizes, size, lost)
    invariant is_heap(waiting.items(), is_less) and are_waiting(sizes, size, lost, waiting.items())

    spec before = waiting.items()
    amount = waiting.pop(is_less) else panic("that many are lost")
    proof lost_by_tables(today, size, after, amount)
    is_new = amount > (lost.last() else 0)
    if not is_new or not today.can_fill(amount) or after.can_fill(amount) { continue }

    proof none_is_skipped(sizes, size, lost, before, amount)
    lost.push(amount)
    spec others = waiting.items()
    for done, pack in today.sizes.all {
      invariant every other in others { waiting.items().has(other) }
      invariant every added in sizes[..done] { waiting.items().has(amount + added) }

      waiting.push(amount + pack, is_less)
    }
  }

  lost
}

fn is_less(a: Int, b: Int) -> Bool { a < b }
