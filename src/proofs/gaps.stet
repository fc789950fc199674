// Why the least amount in each row tells what can't be filled: a row misses all that's below its
// least amount, and nothing from there on.
part of gaps

pub spec fn are_starts(sizes: Sizes, starts: [Int]) -> Bool {
  starts.size == sizes.largest() / sizes.divisor
    and every row, least in starts { starts_row(sizes, row, least) }
}

proof fn start_decides(sizes: Sizes, row: Int, least: Int, amount: Int) {
  require starts_row(sizes, row, least), amount >= 0
  require amount % sizes.largest() == least % sizes.largest()
  claim is_fillable(sizes.all, amount) == (amount >= least)
  claim amount >= least or amount <= least - sizes.largest()

  spec count = amount / sizes.largest() - least / sizes.largest()
  if count >= 0 {
    combinations.more_packs_are_fillable(sizes.all, least, sizes.largest(), count)
  } else if is_fillable(sizes.all, amount) {
    combinations.more_packs_are_fillable(sizes.all, amount, sizes.largest(), -count - 1)
  }
}

pub proof fn fillable_has_start(table: Table, starts: [Int], amount: Int) {
  require are_starts(table.sizes, starts), is_fillable(table.sizes.all, amount)
  claim any start in starts {
    start <= amount and start % table.sizes.largest() == amount % table.sizes.largest()
  }

  remainders.fillable_is_multiple(table, amount)
  remainders.row_times_divisor(table.sizes, amount)
  spec row = amount % table.sizes.largest() / table.sizes.divisor
  start_decides(table.sizes, row, starts[row], amount)
}

proof fn rows_go_on(sizes: Sizes, starts: [Int], from: Int) {
  require are_starts(sizes, starts), from >= 0
  require every least in starts { least - sizes.largest() < from }
  claim fills_from(sizes.all, sizes.divisor, from)

  prove every amount: Amount {
    if amount.value >= from and amount.value % sizes.divisor == 0 {
      is_fillable(sizes.all, amount.value)
    }
  } by {
    remainders.row_times_divisor(sizes, amount.value)
    spec row = amount.value % sizes.largest() / sizes.divisor
    start_decides(sizes, row, starts[row], amount.value)
  }
}

// How many amounts below `end` are missed by the row that starts at `least`.
spec fn missed_in_row(largest: PackSize, least: Int, end: Int) -> Int {
  (min(least, end) - least % largest + largest - 1) / largest
}

proof fn missed_in_row_grows(largest: PackSize, least: Int, amount: Int) {
  require least >= 0, amount >= 0
  claim missed_in_row(largest, least, amount + 1) - missed_in_row(largest, least, amount)
    == if amount < least and amount % largest == least % largest { 1 } else { 0 }
}

spec fn missed_in_rows(largest: PackSize, starts: [Int], end: Int) -> Int {
  starts.sum(least => missed_in_row(largest, least, end))
}

proof fn missed_in_rows_grows(sizes: Sizes, starts: [Int], amount: Int) {
  require are_starts(sizes, starts), amount >= 0
  claim missed_in_rows(sizes.largest(), starts, amount + 1)
      - missed_in_rows(sizes.largest(), starts, amount)
    == if amount % sizes.divisor == 0 and not is_fillable(sizes.all, amount) { 1 } else { 0 }

  spec largest = sizes.largest()
  remainders.row_times_divisor(sizes, amount)
  prove every least in starts {
    if least % largest != amount % largest {
      missed_in_row(largest, least, amount + 1) == missed_in_row(largest, least, amount)
    }
  } by {
    missed_in_row_grows(largest, least, amount)
  }

  if amount % sizes.divisor == 0 {
    spec row = amount % largest / sizes.divisor
    start_decides(sizes, row, starts[row], amount)
    sum_differs_at(
      starts,
      row,
      least => missed_in_row(largest, least, amount + 1),
      least => missed_in_row(largest, least, amount),
    )
  }
}

proof fn missed_by_rows(sizes: Sizes, starts: [Int], end: Int) {
  require are_starts(sizes, starts), end >= 0
  claim missed_below(sizes.all, sizes.divisor, end) == missed_in_rows(sizes.largest(), starts, end)
  decreases end

  if end > 0 {
    missed_by_rows(sizes, starts, end - 1)
    missed_in_rows_grows(sizes, starts, end - 1)
  }
}

proof fn all_missed_are_counted(sizes: Sizes, starts: [Int], end: Int) {
  require are_starts(sizes, starts), end >= 0, fills_from(sizes.all, sizes.divisor, end)
  claim missed_below(sizes.all, sizes.divisor, end) == starts.sum(least => least / sizes.largest())

  spec largest = sizes.largest()
  missed_by_rows(sizes, starts, end)
  prove every least in starts { missed_in_row(largest, least, end) == least / largest }
}
