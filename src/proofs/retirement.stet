// Why comparing two tables finds the quantities that are lost.
part of retirement

spec fn is_without(today: Table, retired: PackSize, after: Table) -> Bool {
  every size: PackSize {
    after.sizes.all.has(size) == (today.sizes.all.has(size) and size != retired)
  }
}

proof fn lost_by_tables(today: Table, retired: PackSize, after: Table, amount: Int) {
  require is_without(today, retired, after)
  claim is_lost(today.sizes.all, retired, amount)
    == (is_fillable(today.sizes.all, amount) and not is_fillable(after.sizes.all, amount))

  spec others = today.sizes.all.filter(size => size != retired)
  combinations.more_sizes_fill_more(others, after.sizes.all, amount)
  combinations.more_sizes_fill_more(after.sizes.all, others, amount)
}
