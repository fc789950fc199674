// Why the best packs from an unlimited stock are the best of any combination.
part of orders

spec fn is_unlimited(sizes: Sizes, bins: [Bin]) -> Bool {
  are_bins_of(sizes, bins) and every bin in bins { bin.count is none }
}

// How many of the packs are of each size.
spec fn tally(sizes: [PackSize], packs: [Int]) -> [Int] {
  claim result.size == sizes.size

  pack = packs.last() else return sizes.map(_ => 0)
  counts = tally(sizes, packs[..packs.size - 1])
  at = sizes.find_last_where(size => size == pack) else return counts
  counts.with_item_at(at, counts[at] + 1)
}

proof fn combination_is_way(sizes: Sizes, bins: [Bin], packs: [Int], amount: Int) {
  require is_unlimited(sizes, bins), makes(sizes.all, packs, amount)

  spec counts = tally(sizes.all, packs)
  claim is_held(bins, counts) and amount_in(bins, counts) == amount and counts.sum() == packs.size
  claim counts[bins.size - 1] == packs.count_of(sizes.largest())

  decreases packs.size

  if packs.last() is some(pack) {
    spec earlier = packs[..packs.size - 1]
    combination_is_way(sizes, bins, earlier, amount - pack)
    if sizes.all.find_last_where(size => size == pack) is some(at) {
      ways.amount_with_more(bins, tally(sizes.all, earlier), at, 1)
    }
  }
}

proof fn selection_is_answer(sizes: Sizes, bins: [Bin], order: Int, best: Selection) {
  require is_unlimited(sizes, bins), is_selected(bins, order, best), is_fillable(sizes.all, order)
  claim is_answer(sizes, order, :filled(best.packs))

  spec counts = counts_of(best.packs)
  ways.packs_add_up(bins, best.packs)
  prove every rival: Combination {
    if makes(sizes.all, rival.packs, order) {
      amount_in(bins, counts) == order
        and rival.packs.size >= counts.sum()
        and (rival.packs.size > counts.sum()
          or rival.packs.count_of(sizes.largest()) <= counts[bins.size - 1])
    }
  } by {
    combination_is_way(sizes, bins, rival.packs, order)
    spec way = Way { counts: tally(sizes.all, rival.packs) }
    prove fits(bins, bins.size, way.counts, order)
    prove amount_in(bins, counts) == order and way.counts.sum() >= counts.sum()
    prove way.counts.sum() > counts.sum() or not ways.has_more_large(way.counts, counts)
  }
}
