// Why comparing two tables finds the quantities that are lost.
part of retirement

spec fn is_without(today: Table, retired: PackSize, after: Table) -> Bool {
  every size: PackSize {
    after.sizes.all.has(size) == (today.sizes.all.has(size) and size != retired)
  }
}

proof fn lost_by_tables(today: Table, retired: PackSize, after: Table, amount: Int) {
  require is_without(today, retired, after)
  claim is_lost(today.sizes.all, retired, amount)
    == (is_fillable(today.sizes.all, amount) and not is_fillable(after.sizes.all, amount))

  spec others = today.sizes.all.filter(size => size != retired)

  // Each list has all of the other's sizes.
  combinations.more_sizes_fill_more(others, after.sizes.all, amount)
  combinations.more_sizes_fill_more(after.sizes.all, others, amount)
}

proof fn losses_never_end(today: Table, retired: PackSize, after: Table) {
  require is_without(today, retired, after), after.sizes.divisor != today.sizes.divisor
  claim is_lost_count(today.sizes.all, retired, none)

  prove divides_all(today.sizes.divisor, after.sizes.all)
  prove not divides_all(after.sizes.divisor, today.sizes.all)
  prove today.sizes.all.has(retired) and retired % after.sizes.divisor != 0

  // Any remaining size will do as the step, since it keeps the remainder by their divisor.
  spec step = after.sizes.largest()
  prove every steps: Amount {
    if steps.value >= 0 {
      is_lost(today.sizes.all, retired, retired + steps.value * step)
    }
  } by {
    spec amount = retired + steps.value * step
    combinations.zero_is_fillable(today.sizes.all)
    combinations.more_packs_are_fillable(today.sizes.all, 0, retired, 1)
    combinations.more_packs_are_fillable(today.sizes.all, retired, step, steps.value)
    prove amount % after.sizes.divisor != 0
    remainders.fillable_is_multiple(after, amount)
    lost_by_tables(today, retired, after, amount)
  }
}

proof fn lost_are_newly_missed(today: Table, retired: PackSize, after: Table, end: Int) {
  require is_without(today, retired, after), end >= 0
  claim range_list(0, end).count(amount => is_lost(today.sizes.all, retired, amount))
    == missed_below(after.sizes.all, today.sizes.divisor, end)
      - missed_below(today.sizes.all, today.sizes.divisor, end)
  decreases end

  if end > 0 {
    lost_are_newly_missed(today, retired, after, end - 1)
    lost_by_tables(today, retired, after, end - 1)
    remainders.fillable_is_multiple(today, end - 1)
    combinations.more_sizes_fill_more(after.sizes.all, today.sizes.all, end - 1)
  }
}

proof fn losses_end(today: Table, retired: PackSize, after: Table, end: Int, count: Int) {
  require 0 <= end <= Int.max_value(), Int.min_value() <= count <= Int.max_value()
  require is_without(today, retired, after), fills_from(after.sizes.all, today.sizes.divisor, end)
  require count
    == missed_below(after.sizes.all, today.sizes.divisor, end)
      - missed_below(today.sizes.all, today.sizes.divisor, end)
  claim is_lost_count(today.sizes.all, retired, count)

  lost_are_newly_missed(today, retired, after, end)
  prove every amount: Amount {
    if amount.value >= end { not is_lost(today.sizes.all, retired, amount.value) }
  } by {
    lost_by_tables(today, retired, after, amount.value)
    remainders.fillable_is_multiple(today, amount.value)
  }
}

proof fn same_gaps(sizes: [PackSize], same: [PackSize], gaps: Gaps) {
  require every size: PackSize { sizes.has(size) == same.has(size) }
  require are_gaps_of(sizes, gaps)
  claim are_gaps_of(same, gaps)

  prove every amount: Amount {
    is_fillable(sizes, amount.value) == is_fillable(same, amount.value)
  }
}

proof fn no_gaps_lose_nothing(sizes: [PackSize], retired: PackSize, count: Int?, gaps: Gaps) {
  require is_lost_count(sizes, retired, count)
  require are_gaps_of(sizes.filter(size => size != retired), gaps)
  claim count == 0 or gaps is not :no_gaps
}

// Of the retired size and all that's one pack more than a listed quantity, each is waiting if it's
// lost and beyond the list.
spec fn are_waiting(sizes: [PackSize], retired: PackSize, listed: [Int], waiting: [Int]) -> Bool {
  is_kept(sizes, retired, listed, waiting, retired) and every amount in listed {
    every pack in sizes { is_kept(sizes, retired, listed, waiting, amount + pack) }
  }
}

spec fn is_kept(
  sizes: [PackSize],
  retired: PackSize,
  listed: [Int],
  waiting: [Int],
  amount: Int,
) -> Bool {
  amount <= (listed.last() else 0) or not is_lost(sizes, retired, amount) or waiting.has(amount)
}

// Take out a retired pack. If what's left isn't lost, the other sizes make it, and one of those
// packs can be taken out instead.
proof fn lost_follows_lost(sizes: [PackSize], retired: PackSize, amount: Int) {
  require is_lost(sizes, retired, amount), amount != retired
  claim any pack in sizes { is_lost(sizes, retired, amount - pack) }

  spec others = sizes.filter(size => size != retired)
  prove sizes.has(retired) and is_fillable(sizes, amount - retired) by {
    needs_the_retired(sizes, retired, amount)
  }

  if is_fillable(others, amount - retired) {
    combinations.fillable_has_last_pack(others, amount - retired)
    prove every pack in others {
      if is_fillable(others, amount - retired - pack) { is_lost(sizes, retired, amount - pack) }
    } by {
      combinations.more_sizes_fill_more(others, sizes, amount - retired - pack)
      combinations.more_packs_are_fillable(sizes, amount - retired - pack, retired, 1)
      if is_fillable(others, amount - pack) {
        combinations.more_packs_are_fillable(others, amount - pack, pack, 1)
      }
    }
  }
}

proof fn needs_the_retired(sizes: [PackSize], retired: PackSize, amount: Int) {
  require is_lost(sizes, retired, amount)
  claim sizes.has(retired) and is_fillable(sizes, amount - retired)

  prove every way: Combination {
    if makes(sizes, way.packs, amount) {
      sizes.has(retired) and is_fillable(sizes, amount - retired)
    }
  } by {
    spec count = way.packs.count_of(retired)
    if count > 0 {
      spec rest = amount - count * retired
      combinations.others_make_the_rest(sizes, way.packs, amount, retired)
      combinations.more_packs_are_fillable(sizes, rest, retired, count - 1)
    }
  }
}

// The first lost quantity beyond the list would be waiting, so none comes before all that are.
proof fn none_is_skipped(
  sizes: [PackSize],
  retired: PackSize,
  listed: [Int],
  waiting: [Int],
  end: Int,
) {
  require are_first_lost(sizes, retired, listed), are_waiting(sizes, retired, listed, waiting)
  require every amount in waiting { end <= amount }
  claim every amount in 0..end {
    if is_lost(sizes, retired, amount) { listed.has(amount) }
  }

  decreases max(end, 0)

  if end > 0 {
    spec amount = end - 1
    none_is_skipped(sizes, retired, listed, waiting, amount)
    if is_lost(sizes, retired, amount) and amount != retired {
      lost_follows_lost(sizes, retired, amount)
      prove every pack in sizes {
        if is_lost(sizes, retired, amount - pack) { listed.has(amount - pack) }
      }
    }
  }
}
