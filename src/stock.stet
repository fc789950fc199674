// The packs on the shelf.
import ./sizes { PackSize, Sizes }

pub const max_count = 1_000_000_000

pub type Count = Int where 0 <= it <= max_count

// The packs of one size. They're unlimited if there's no count.
pub data Bin { size: PackSize, count: Count? }

// There's a bin for each size on sale, smallest first.
pub spec fn are_bins_of(sizes: Sizes, bins: [Bin]) -> Bool {
  bins.size == sizes.all.size and every at, bin in bins { bin.size == sizes.all[at] }
}

// Reads a list such as "6=4,20=2", and returns a bin for each size on sale, smallest first.
pub fn parse_stock(text: Str, sizes: Sizes) -> List<Bin>? {
  claim if result is some(bins) { are_bins_of(sizes, bins) }

  var bins = sizes.all.map(size => Bin { size, count: none })
  for entry in text.split(',') {
    listed = try parse_entry(entry)
    at = try sizes.all.find(listed.size)
    if bins[at].count is not none { return none }
    bins[at] = listed
  }

  bins
}

fn parse_entry(entry: Str) -> Bin? {
  (size, count) = entry.cut('=')
  Bin {
    size: try PackSize.of(try size.trim().parse_digits(10)),
    count: try Count.of(try (try count).trim().parse_digits(10)),
  }
}

// Returns as many of the packs that are wanted as the bin has.
pub fn Bin.up_to(self, wanted: i128) -> i128 {
  if @count is some(held) { min(i128(held), wanted) } else { wanted }
}

pub fn Bin.has(self, wanted: i128) -> Bool { @up_to(wanted) == wanted }
