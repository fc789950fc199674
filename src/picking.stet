// Serves a day's orders from the stock, first come, first served.
import big { Nat }
import ./naturals { int, nat }
import ./orders { Packs, can_fill_order }
import ./remainders { Table }
import ./shelf { Shelf }
import ./sizes { PackSize }
import ./stock { Bin }

pub type Outcome =
  | picked(List<Packs>)  // how many of each size, smallest first
  | unfilled(Offer)

// The nearest amounts that the remaining stock can make.
pub data Offer {
  is_short: Bool,  // the sizes make the order, so it's only the stock that doesn't
  below: Nat,      // 0 if there's nothing below
  above: Nat?,
}

pub data Day {
  outcomes: List<Outcome>,  // for each order
  filled: Size,             // how many of them were picked
  picks: List<Nat>,         // for each size, the packs that all the orders took
  left: List<Bin>,
}

// The stock has a bin for each of the table's sizes.
pub fn serve_orders(table: Table, stock: [Bin], orders: [Nat]) -> Day {
  var shelf = Shelf.new(stock), outcomes = List<Outcome>(), filled = 0
  var picks = List.filled(stock.size, Nat.zero())
  for order in orders {
    outcome = serve(table, edit shelf, order)
    if outcome is :picked(packs) {
      shelf.remove(packs)
      picks = List.filled_by(picks.size, at => picks[at].add(packs[at].count))
      filled += 1
    }

    outcomes.push(outcome)
  }

  Day { outcomes, filled, picks, left: shelf.bins }
}

fn serve(table: Table, edit shelf: Shelf, order: Nat) -> Outcome {
  best = shelf.best_within(order)
  if best.amount == order { return :picked(take best.packs) }

  :unfilled(Offer {
    is_short: can_fill_order(table, order),
    below: take best.amount,
    above: nearest_above(edit shelf, order, table.sizes.largest()),
  })
}

// If the stock makes more than the order at all, it does so within one pack. This halves that range
// until the least such amount is left.
fn nearest_above(edit shelf: Shelf, order: Nat, largest: PackSize) -> Nat? {
  var too_little = 0, enough = try most_extra(edit shelf, order, largest)
  while enough - too_little > 1 {
    middle = (too_little + enough) / 2
    match most_extra(edit shelf, order, middle) {
      some(extra) => enough = extra
      none => too_little = middle
    }
  }

  order.add(nat(enough))
}

// The most that the stock can make over the order, up to `limit` over. It's none instead of 0.
fn most_extra(edit shelf: Shelf, order: Nat, limit: Int) -> Int? {
  extra = int(try shelf.best_within(order.add(nat(limit))).amount.checked_sub(order))
  if extra > 0 { extra } else { none }
}
