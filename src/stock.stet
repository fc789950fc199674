// The packs on the shelf.
part proofs/stock

import ./numerals { is_number, number_in }
import ./sizes { PackSize, Sizes }

pub const max_count = 1_000_000_000

pub type Count = Int where 0 <= it <= max_count

// The packs of one size. They're unlimited if there's no count.
pub data Bin { size: PackSize, count: Count? }

// Where a run's packs come from.
pub type Supply =
  | unlimited
  | from_stock(bins: List<Bin>, carries: Bool)  // it `carries` what's left over to the next run

// There's a bin for each size on sale, smallest first.
pub spec fn are_bins_of(sizes: Sizes, bins: [Bin]) -> Bool {
  bins.size == sizes.all.size and every at, bin in bins { bin.size == sizes.all[at] }
}

spec fn size_text(entry: [u8]) -> [u8] { entry.cut('=').0 }

spec fn count_text(entry: [u8]) -> [u8] { entry.cut('=').1 else "" }

spec fn size_in(entry: [u8]) -> Int { number_in(size_text(entry)) }

spec fn count_in(entry: [u8]) -> Int { number_in(count_text(entry)) }

spec fn is_entry(entry: [u8]) -> Bool {
  is_number(size_text(entry))
    and is_number(count_text(entry))
    and 1 <= size_in(entry) <= 10_000_000
    and 0 <= count_in(entry) <= 1_000_000_000
}

// Each is well formed, and none has the size of an earlier one.
spec fn are_entries(entries: [[u8]]) -> Bool {
  every at, entry in entries {
    is_entry(entry) and every earlier in 0..at { size_in(entries[earlier]) != size_in(entry) }
  }
}

spec fn is_stock_of(text: [u8], sizes: [PackSize]) -> Bool {
  are_entries(text.parts(',')) and every entry in text.parts(',') {
    any size in sizes { size == size_in(entry) }
  }
}

// The same, for the sizes as they were typed.
pub spec fn is_stock_list(text: [u8], size_list: [u8]) -> Bool {
  are_entries(text.parts(',')) and every entry in text.parts(',') {
    any part in size_list.parts(',') { number_in(part) == size_in(entry) }
  }
}

// Each size that's listed has its count, and the others are unlimited.
spec fn are_listed(entries: [[u8]], bins: [Bin]) -> Bool {
  (every entry in entries {
    any bin in bins { is_listed(entry, bin) }
  })
    and every bin in bins {
      bin.count is none or any entry in entries { is_listed(entry, bin) }
    }
}

spec fn is_listed(entry: [u8], bin: Bin) -> Bool {
  bin.size == size_in(entry) and bin.count is some(count) and count == count_in(entry)
}

pub spec fn is_typed_stock(text: [u8], sizes: Sizes, bins: [Bin]) -> Bool {
  are_bins_of(sizes, bins) and are_listed(text.parts(','), bins)
}

// Reads a list such as "6=4,20=2", and returns a bin for each size on sale, smallest first.
pub fn parse_stock(text: Str, sizes: Sizes) -> List<Bin>? {
  claim (result is not none) == is_stock_of(text, sizes.all)
  claim if result is some(bins) { is_typed_stock(text, sizes, bins) }

  spec entries = text.parts(',')
  spec var done = 0
  var bins = sizes.all.map(size => Bin { size, count: none })
  for entry in text.split(',') {
    invariant 0 <= done <= entries.size and _rest.remaining() == entries[done..]
    invariant are_bins_of(sizes, bins)
    invariant are_entries(entries[..done]) and are_listed(entries[..done], bins)

    listed = try parse_entry(entry)
    at = try sizes.all.find(listed.size)
    if bins[at].count is not none { return none }
    bins[at] = listed
    spec done += 1
  }

  bins
}

fn parse_entry(entry: Str) -> Bin? {
  claim (result is not none) == is_entry(entry)
  claim if result is some(bin) { is_listed(entry, bin) }

  (size, count) = entry.cut('=')
  Bin {
    size: try PackSize.of(try size.trim().parse_digits(10)),
    count: try Count.of(try (try count).trim().parse_digits(10)),
  }
}

// Writes the list that `parse_stock` reads. An empty bin is listed too, or it would be read back as
// unlimited.
pub fn format_stock(bins: [Bin]) -> Text {
  bins.filter_map(bin => bin.count.map(count => "{bin.size}={count}")).join(",")
}

// A run that's given the list starts from just these bins, so it can't pick a pack that's gone.
pub proof fn stock_reads_back(sizes: Sizes, bins: List<Bin>) {
  require are_bins_of(sizes, bins), any bin in bins { bin.count is not none }
  claim parse_stock(format_stock(bins), sizes) == some(bins)

  spec entries = entries_for(bins)
  sizes_increase(sizes, bins)
  entries_list_bins(bins)
  split_undoes_join(entries)
  prove format_stock(bins) == entries.join(",")
  prove is_stock_of(format_stock(bins), sizes.all)
  if parse_stock(format_stock(bins), sizes) is some(parsed) {
    entries_fix_bins(sizes, entries, parsed, bins)
  }
}

// Returns as many of the packs that are wanted as the bin has.
pub fn Bin.up_to(self, wanted: i128) -> i128 {
  if @count is some(held) { min(i128(held), wanted) } else { wanted }
}

pub fn Bin.has(self, wanted: i128) -> Bool { @up_to(wanted) == wanted }
