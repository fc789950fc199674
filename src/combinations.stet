// What it means for packs to make an amount. The claims in other modules are stated in these terms,
// which know nothing of divisors or remainders.
import ./sizes { PackSize }

// Any number of packs, with an entry for each.
pub spec data Combination { packs: List<Int> }

pub spec fn makes(sizes: [PackSize], packs: [Int], amount: Int) -> Bool {
  packs.sum() == amount and every pack in packs {
    any size in sizes { size == pack }
  }
}

pub spec fn is_fillable(sizes: [PackSize], amount: Int) -> Bool {
  opaque
  any way: Combination { makes(sizes, way.packs, amount) }
}

pub proof fn made_is_fillable(sizes: [PackSize], packs: [Int], amount: Int) {
  require makes(sizes, packs, amount)
  claim is_fillable(sizes, amount)

  spec way = Combination { packs }
  prove makes(sizes, way.packs, amount)
}

pub proof fn zero_is_fillable(sizes: [PackSize]) {
  claim is_fillable(sizes, 0)

  made_is_fillable(sizes, [], 0)
}

pub proof fn more_packs_are_fillable(sizes: [PackSize], amount: Int, size: PackSize, count: Int) {
  require is_fillable(sizes, amount), sizes.has(size), count >= 0
  claim is_fillable(sizes, amount + count * size)
  decreases count

  if count > 0 {
    more_packs_are_fillable(sizes, amount, size, count - 1)
    spec less = amount + (count - 1) * size
    prove every way: Combination {
      if makes(sizes, way.packs, less) { is_fillable(sizes, less + size) }
    } by {
      made_is_fillable(sizes, way.packs + [size], less + size)
    }
  }
}
