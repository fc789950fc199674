// Answers orders, however large they are.
part proofs/orders

import big { Nat }
import system
import ./answers { Answer, Offer, Packs, amount_below, never_offers_zero, number_of_packs }
import ./combinations {
  Combination, amount_of, makes, has_at_most, is_fillable, is_gap, needs_at_least,
}
import ./naturals { divide, int, nat }
import ./nearest { Blocks, nearest_above, nearest_below }
import ./numerals { is_number, number_in }
import ./remainders { BulkTable, Table }
import ./shelf { Selection, Shelf, is_selected }
import ./sizes { PackSize, Sizes }
import ./stock { Bin, are_bins_of }
import ./ways { Way, amount_in, counts_of, fits, is_held }

// Making this many recipes takes about as long as a hard search, which they may save an order.
const recipes_per_order = 200_000

// This many take about 700 MB.
const most_spare_recipes = 12_000_000

// The orders are those that the texts spell, all of them and in their order.
pub spec fn are_typed_orders(texts: [[u8]], orders: [Nat]) -> Bool {
  orders.size == texts.size
    and every at, text in texts { is_number(text) and orders[at].value() == number_in(text) }
}

pub fn parse_order(text: [u8]) -> Nat? {
  claim (result is not none) == is_number(text)
  claim if result is some(order) { order.value() == number_in(text) }

  Nat.parse_decimal(try text.trim().utf8(), system.no_limit)
}

// Some orders are too large for `table`, which has limited room, and yet too small for `bulk`. The
// packs for those are in neither, and have to be searched for.
pub type Tables {
  pub readonly table: Table,  // what can be filled, and the fewest packs up to its `largest_order`
  bulk: BulkTable,            // the fewest packs for the orders that it `fits`
  blocks: Blocks,             // where to look for the nearest amounts
}
  claim @bulk.sizes == @table.sizes and @blocks.sizes == @table.sizes

// Makes `table` reach as many of these orders as there's room for. Any order can still be answered.
pub fn tables_for(sizes: Sizes, orders: [Nat]) -> Tables {
  claim result.table.sizes == sizes

  bulk = BulkTable.new(sizes)
  var largest = 0, spare = 0
  for order in orders {
    if bulk.fits(order) { continue }
    largest = max(largest, int(order))
    spare = min(spare + recipes_per_order, most_spare_recipes)
  }

  table = Table.new(sizes, largest, spare)
  blocks = Blocks.new(table)
  Tables { table, bulk, blocks }
}

// The answer is right when every size is unlimited.
pub spec fn is_answer(sizes: Sizes, order: Int, given: Answer) -> Bool {
  match given {
    :filled(packs) => is_fillable(sizes.all, order)
      // The packs are of the sizes on sale, and add up to exactly the order.
      and packs.size == sizes.all.size
      and (every at, some_packs in packs { some_packs.size == sizes.all[at] })
      and packs.sum(some_packs => some_packs.size * some_packs.count.value()) == order
      // No combination has fewer packs.
      and needs_at_least(sizes.all, order, number_of_packs(packs))
      // Of the combinations with as few, none has more of the largest size.
      and packs.last() is some(largest)
      and has_at_most(
        sizes.all,
        order,
        number_of_packs(packs),
        sizes.largest(),
        largest.count.value(),
      )

    // An order is called impossible only when no combination makes it.
    :impossible(offer) => not is_fillable(sizes.all, order)
      // The amounts that are offered can be filled, and nothing between them can.
      and never_offers_zero(offer)
      and offer.above is some(above)
      and amount_below(offer) < order < above.value()
      and is_fillable(sizes.all, amount_below(offer))
      and is_fillable(sizes.all, above.value())
      and is_gap(sizes.all, amount_below(offer) + 1, above.value())

    :short_of_stock(_) => false
  }
}

pub fn answer(tables: Tables, order: Nat) -> Answer {
  claim is_answer(tables.table.sizes, order.value(), result)

  table = tables.table
  if not can_fill_order(table, order) { return offer_nearest(table, tables.blocks, order) }

  proof remainders.fillable_is_multiple(table, order.value())
  filling = if tables.bulk.fits(order) {
    tables.bulk.fewest_packs(order)
  } else if int(order) <= table.largest_order {
    table.fewest_packs(int(order)) else panic("it can be filled")
  } else {
    return search_for(table.sizes, order)
  }

  :filled(packs_of(table.sizes, filling.counts, filling.bulk))
}

// An order that's in neither table is filled as from a stock that never runs out.
fn search_for(sizes: Sizes, order: Nat) -> Answer {
  proved require is_fillable(sizes.all, order.value())
  claim is_answer(sizes, order.value(), result)

  var shelf = Shelf.new(sizes.all.map(size => Bin { size, count: none }))
  best = shelf.best_within(order)
  proof selection_is_answer(sizes, shelf.bins, order.value(), best)
  :filled(take best.packs)
}

fn offer_nearest(table: Table, blocks: Blocks, order: Nat) -> Answer {
  proved require blocks.sizes == table.sizes, not is_fillable(table.sizes.all, order.value())
  claim is_answer(table.sizes, order.value(), result)

  Split { bulk, rest } = split(table, order)
  below = nearest_below(table, blocks, rest)
  above = nearest_above(table, blocks, rest)
  proof remainders.repeats_from_is_fillable(table)
  proof remainders.fillable_repeats(table, below, bulk.value())
  proof remainders.fillable_repeats(table, above, bulk.value())
  proof remainders.gap_repeats(table, below + 1, above, bulk.value())
  set_aside = bulk.mul(nat(table.sizes.largest()))
  :impossible(Offer.new(set_aside.add(nat(below)), set_aside.add(nat(above))))
}

// Pairs each size with its count, and adds `bulk` packs of the largest.
fn packs_of(sizes: Sizes, counts: [Int], bulk: Nat) -> List<Packs> {
  require counts.size == sizes.all.size
  claim every some_packs in result { sizes.all.has(some_packs.size) }
  claim result.size == sizes.all.size
    and every at, some_packs in result { some_packs.size == sizes.all[at] }
  claim result[result.size - 1].count.value() == counts[counts.size - 1] + bulk.value()
  claim result.sum(some_packs => some_packs.count.value()) == counts.sum() + bulk.value()
  claim result.sum(some_packs => some_packs.size * some_packs.count.value())
    == amount_of(sizes.all, counts) + bulk.value() * sizes.largest()

  var packs = List<Packs>()
  for at, size in sizes.all {
    invariant packs.size == at and every i, some_packs in packs { some_packs.size == sizes.all[i] }
    invariant every i, some_packs in packs { some_packs.count.value() == counts[i] }
    invariant packs.sum(some_packs => some_packs.count.value()) == counts[..at].sum()
    invariant packs.sum(some_packs => some_packs.size * some_packs.count.value())
      == range_list(0, at).sum(i => sizes.all[i] * counts[i])

    packs.push(Packs { size, count: nat(counts[at]) })
  }

  edit largest = packs[packs.size - 1]
  largest.count = largest.count.add(bulk)
  packs
}

// This needs no pack counts, so the order may be beyond the table's largest.
pub fn can_fill_order(table: Table, order: Nat) -> Bool {
  claim result == is_fillable(table.sizes.all, order.value())

  Split { bulk, rest } = split(table, order)
  proof remainders.fillable_repeats(table, rest, bulk.value())
  table.can_fill(rest)
}

// An order is `bulk` largest packs, and a `rest` that's small enough to look up in the table.
data Split { bulk: Nat, rest: Int }

// Packs are only set aside while the rest stays where the table's answers repeat.
fn split(table: Table, order: Nat) -> Split {
  claim result.bulk.value() * table.sizes.largest() + result.rest == order.value()
  claim result.rest >= 0 and (result.bulk.value() == 0 or result.rest >= table.repeats_from)

  kept = table.repeats_from
  excess = order.checked_sub(nat(kept)) else return Split { bulk: Nat.zero(), rest: int(order) }
  division = divide(excess, table.sizes.largest())
  Split { bulk: division.quotient, rest: kept + int(division.remainder) }
}
