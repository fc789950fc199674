// What it means for packs to make an amount. The claims in other modules are stated in these terms,
// which know nothing of divisors or remainders.
import ./sizes { PackSize }

// Any number of packs, with an entry for each.
pub spec data Combination { packs: List<Int> }

// An amount of any size. In a claim, `every amount: Int` would stop at 64 bits.
pub spec data Amount { value: Int }

pub spec fn makes(sizes: [PackSize], packs: [Int], amount: Int) -> Bool {
  packs.sum() == amount and every pack in packs {
    any size in sizes { size == pack }
  }
}

pub spec fn is_fillable(sizes: [PackSize], amount: Int) -> Bool {
  opaque
  any way: Combination { makes(sizes, way.packs, amount) }
}

// No combination makes `amount` with fewer than `count` packs.
pub spec fn needs_at_least(sizes: [PackSize], amount: Int, count: Int) -> Bool {
  every way: Combination {
    if makes(sizes, way.packs, amount) { way.packs.size >= count }
  }
}

// No combination that makes `amount` with `total` packs has more than `count` packs of `size`.
pub spec fn has_at_most(sizes: [PackSize], amount: Int, total: Int, size: Int, count: Int) -> Bool {
  every way: Combination {
    if makes(sizes, way.packs, amount) and way.packs.size == total {
      way.packs.count_of(size) <= count
    }
  }
}

// No amount from `low` up to but not including `high` can be filled.
pub spec fn is_gap(sizes: [PackSize], low: Int, high: Int) -> Bool {
  every amount in low..high { not is_fillable(sizes, amount) }
}

// What `counts[i]` packs of each `sizes[i]` add up to.
pub spec fn amount_of(sizes: [PackSize], counts: [Int]) -> Int {
  require counts.size == sizes.size

  range_list(0, sizes.size).sum(at => sizes[at] * counts[at])
}

pub proof fn made_is_fillable(sizes: [PackSize], packs: [Int], amount: Int) {
  require makes(sizes, packs, amount)
  claim is_fillable(sizes, amount)
}

pub proof fn zero_is_fillable(sizes: [PackSize]) { claim is_fillable(sizes, 0) }

pub proof fn more_packs_are_fillable(sizes: [PackSize], amount: Int, size: PackSize, count: Int) {
  require is_fillable(sizes, amount), sizes.has(size), count >= 0
  claim is_fillable(sizes, amount + count * size)
  decreases count

  if count > 0 {
    more_packs_are_fillable(sizes, amount, size, count - 1)
    spec less = amount + (count - 1) * size
    prove every way: Combination {
      if makes(sizes, way.packs, less) { is_fillable(sizes, less + size) }
    } by {
      made_is_fillable(sizes, way.packs + [size], less + size)
    }
  }
}

pub proof fn fillable_has_last_pack(sizes: [PackSize], amount: Int) {
  require is_fillable(sizes, amount)
  claim amount == 0 or amount > 0 and any size in sizes { is_fillable(sizes, amount - size) }
}

pub proof fn others_make_the_rest(sizes: [PackSize], packs: [Int], amount: Int, size: Int) {
  require makes(sizes, packs, amount)
  claim makes(sizes, packs.filter(pack => pack != size), amount - packs.count_of(size) * size)
  claim packs.filter(pack => pack != size).size == packs.size - packs.count_of(size)
  decreases packs.size

  if packs.size > 0 {
    others_make_the_rest(sizes, packs[..packs.size - 1], amount - packs[packs.size - 1], size)
  }
}

pub proof fn amount_of_more(sizes: [PackSize], counts: [Int], at: Int, count: Int) {
  require counts.size == sizes.size, 0 <= at < sizes.size
  claim amount_of(sizes, counts.with_item_at(at, counts[at] + count))
    == amount_of(sizes, counts) + count * sizes[at]

  spec more = counts.with_item_at(at, counts[at] + count)
  sum_differs_at(range_list(0, sizes.size), at, i => sizes[i] * more[i], i => sizes[i] * counts[i])
}

pub proof fn more_sizes_fill_more(fewer: [PackSize], more: [PackSize], amount: Int) {
  require every size in fewer { more.has(size) }
  claim if is_fillable(fewer, amount) { is_fillable(more, amount) }
}
