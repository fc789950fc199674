// Why a stock list that's been written reads back as the same stock.
part of stock

spec fn entry_for(size: Int, count: Int) -> [u8] {
  signed_decimal(size) + "=" + signed_decimal(count)
}

spec fn entries_for(bins: [Bin]) -> [List<u8>] {
  bins.filter_map(bin => bin.count.map(count => entry_for(bin.size, count)))
}

proof fn number_is_plain(number: Int) {
  require 0 <= number <= max_count

  spec text = signed_decimal(number)
  claim is_number(text) and number_in(text) == number
  claim not text.has('=') and not text.has(',')
}

proof fn entry_reads_back(size: PackSize, count: Count) {
  spec entry = entry_for(size, count)
  claim is_entry(entry) and size_in(entry) == size and count_in(entry) == count
  claim not entry.has(',')

  // Both numbers are plain digits, so the entry is cut between them.
  number_is_plain(size)
  number_is_plain(count)
}

proof fn entries_list_bins(bins: [Bin]) {
  require every at in 0..bins.size {
    every earlier in 0..at { bins[earlier].size < bins[at].size }
  }

  spec entries = entries_for(bins)
  claim are_entries(entries) and are_listed(entries, bins)
  claim every entry in entries { not entry.has(',') }

  if bins.size > 0 {
    spec at = bins.size - 1
    entries_list_bins(bins[..at])
    if bins[at].count is some(count) {
      entry_reads_back(bins[at].size, count)
      prove entries == entries_for(bins[..at]) + [entry_for(bins[at].size, count)]
    }
  }
}

proof fn split_undoes_join(entries: [List<u8>]) {
  require entries.size > 0, every entry in entries { not entry.has(',') }
  claim entries.join(",").parts(',') == entries

  spec at = entries.size - 1
  if at > 0 { split_undoes_join(entries[..at]) }
}

proof fn sizes_increase(sizes: Sizes, bins: [Bin]) {
  require are_bins_of(sizes, bins)
  claim every at in 0..bins.size {
    every earlier in 0..at { bins[earlier].size < bins[at].size }
  }
}

proof fn entries_fix_bins(sizes: Sizes, entries: [List<u8>], bins: [Bin], others: [Bin]) {
  require are_bins_of(sizes, bins), are_listed(entries, bins)
  require are_bins_of(sizes, others), are_listed(entries, others)
  claim bins == others
}
