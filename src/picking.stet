// Serves a day's orders from the stock, first come, first served.
import big { Nat }
import ./answers { Packs }
import ./combinations { is_fillable }
import ./naturals { int, nat }
import ./orders { can_fill_order }
import ./remainders { Table }
import ./shelf { Shelf }
import ./sizes { PackSize, Sizes }
import ./stock { Bin, are_bins_of }
import ./ways {
  are_sizes_of, can_make, counts_of, holds, is_best_within, is_left, makes_none_above,
  makes_none_between,
}

pub type Outcome =
  | picked(List<Packs>)  // how many of each size, smallest first
  | unfilled(Offer)

// The nearest amounts that the remaining stock can make.
pub data Offer {
  is_short: Bool,  // the sizes make the order, so it's only the stock that doesn't
  below: Nat,      // 0 if there's nothing below
  above: Nat?,
}

pub data Day {
  outcomes: List<Outcome>,  // for each order
  filled: Size,             // how many of them were picked
  picks: List<Nat>,         // for each size, the packs that all the orders took
  left: List<Bin>,
}

pub spec fn is_outcome(sizes: Sizes, stock: [Bin], order: Int, outcome: Outcome) -> Bool {
  opaque
  match outcome {
    // The packs add up to exactly the order. The stock has them, and has no better way to make it.
    :picked(packs) => are_sizes_of(stock, packs)
      and packs.sum(some_packs => some_packs.size * some_packs.count.value()) == order
      and is_best_within(stock, stock.size, counts_of(packs), order)

    // The stock makes the amounts that are offered, and nothing between them, such as the order.
    :unfilled(offer) => offer.is_short == is_fillable(sizes.all, order)
      and offer.below.value() < order
      and can_make(stock, offer.below.value())
      and match offer.above {
        some(above) => above.value() > order
          and can_make(stock, above.value())
          and makes_none_between(stock, offer.below.value(), above.value())
        none => makes_none_above(stock, offer.below.value())
      }
  }
}

// How many packs an order takes from the bin at `at`.
spec fn taken_by(outcome: Outcome, at: Int) -> Int {
  if outcome is :picked(packs) and 0 <= at < packs.size { packs[at].count.value() } else { 0 }
}

spec fn taken_by_all(stock: [Bin], outcomes: [Outcome]) -> [Int] {
  range_list(0, stock.size).map(at => outcomes.sum(outcome => taken_by(outcome, at)))
}

spec data Remaining { bins: List<Bin> }

// The outcome is right for what the earlier orders left of the stock.
spec fn is_in_turn(
  sizes: Sizes,
  stock: [Bin],
  earlier: [Outcome],
  order: Int,
  outcome: Outcome,
) -> Bool {
  opaque
  any left: Remaining {
    is_left(stock, taken_by_all(stock, earlier), left.bins)
      and is_outcome(sizes, left.bins, order, outcome)
  }
}

spec fn are_in_turn(sizes: Sizes, stock: [Bin], orders: [Nat], outcomes: [Outcome]) -> Bool {
  outcomes.size <= orders.size and every turn, outcome in outcomes {
    is_in_turn(sizes, stock, outcomes[..turn], orders[turn].value(), outcome)
  }
}

pub spec fn is_day(sizes: Sizes, stock: [Bin], orders: [Nat], day: Day) -> Bool {
  day.outcomes.size == orders.size
    and are_in_turn(sizes, stock, orders, day.outcomes)
    and day.filled == day.outcomes.count(outcome => outcome is :picked(_))
    and day.picks.map(pick => pick.value()) == taken_by_all(stock, day.outcomes)
    and is_left(stock, taken_by_all(stock, day.outcomes), day.left)
}

pub fn serve_orders(table: Table, stock: [Bin], orders: [Nat]) -> Day {
  proved require are_bins_of(table.sizes, stock)
  claim is_day(table.sizes, stock, orders, result)

  // Nobody is sent for more packs than the shelf holds.
  claim result.picks.size == stock.size
    and every at, bin in stock { holds(bin, result.picks[at].value()) }

  var shelf = Shelf.new(stock), outcomes = List<Outcome>(), filled = 0
  var picks = List.filled(stock.size, Nat.zero())
  for turn, order in orders {
    invariant outcomes.size == turn and are_in_turn(table.sizes, stock, orders, outcomes)
    invariant filled == outcomes.count(earlier => earlier is :picked(_))
    invariant picks.size == stock.size and every at, pick in picks {
      pick.value() == outcomes.sum(earlier => taken_by(earlier, at))
    }

    invariant is_left(stock, taken_by_all(stock, outcomes), shelf.bins)

    spec left = Remaining { bins: shelf.bins }
    outcome = serve(table, edit shelf, order)
    proof next_is_in_turn(table.sizes, stock, orders, outcomes, left, outcome)
    if outcome is :picked(packs) {
      shelf.remove(packs)
      picks = List.filled_by(picks.size, at => picks[at].add(packs[at].count))
      filled += 1
    }

    outcomes.push(outcome)
  }

  Day { outcomes, filled, picks, left: shelf.bins }
}

proof fn next_is_in_turn(
  sizes: Sizes,
  stock: [Bin],
  orders: [Nat],
  earlier: [Outcome],
  left: Remaining,
  outcome: Outcome,
) {
  require earlier.size < orders.size, are_in_turn(sizes, stock, orders, earlier)
  require is_left(stock, taken_by_all(stock, earlier), left.bins)
  require is_outcome(sizes, left.bins, orders[earlier.size].value(), outcome)
  claim are_in_turn(sizes, stock, orders, earlier + [outcome])
}

fn serve(table: Table, edit shelf: Shelf, order: Nat) -> Outcome {
  proved require are_bins_of(table.sizes, shelf.bins)
  claim shelf.bins == old shelf.bins and is_outcome(table.sizes, shelf.bins, order.value(), result)

  best = shelf.best_within(order)
  proof ways.packs_add_up(shelf.bins, best.packs)
  if best.amount.compare(order) == 0 { return :picked(take best.packs) }

  :unfilled(Offer {
    is_short: can_fill_order(table, order),
    below: take best.amount,
    above: least_made_above(edit shelf, order, table.sizes.largest()),
  })
}

// If the stock makes more than the order at all, it does so within one pack. This halves that range
// until the least such amount is left.
fn least_made_above(edit shelf: Shelf, order: Nat, largest: PackSize) -> Nat? {
  proved require every bin in shelf.bins { bin.size <= largest }
  claim shelf.bins == old shelf.bins
  claim if result is none { makes_none_above(shelf.bins, order.value()) }
  claim if result is some(above) {
    above.value() > order.value()
      and can_make(shelf.bins, above.value())
      and makes_none_between(shelf.bins, order.value(), above.value())
  }

  proof ways.wide_gap_never_ends(shelf.bins, order.value(), largest)
  var too_little = 0, enough = try most_extra(edit shelf, order, largest)
  while enough - too_little > 1 {
    // The least amount above the order is always between these two.
    invariant makes_none_between(shelf.bins, order.value(), order.value() + too_little + 1)
      and can_make(shelf.bins, order.value() + enough)

    middle = (too_little + enough) / 2
    match most_extra(edit shelf, order, middle) {
      some(extra) => enough = extra
      none => too_little = middle
    }
  }

  order.add(nat(enough))
}

// The most that the stock can make over the order, up to `limit` over. It's none instead of 0.
fn most_extra(edit shelf: Shelf, order: Nat, limit: Int) -> Int? {
  claim shelf.bins == old shelf.bins
  claim if result is none {
    makes_none_between(shelf.bins, order.value(), order.value() + limit + 1)
  }

  claim if result is some(extra) {
    0 < extra <= limit and can_make(shelf.bins, order.value() + extra)
  }

  extra = int(try shelf.most_within(order.add(nat(limit))).checked_sub(order))
  if extra > 0 { extra } else { none }
}
