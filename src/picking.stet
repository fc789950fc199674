// Serves a day's orders from the stock, first come, first served.
import big { Nat }
import ./answers { Answer, Offer, amount_below, never_offers_zero }
import ./combinations { is_fillable }
import ./naturals { int, nat }
import ./orders { can_fill_order }
import ./remainders { Table }
import ./shelf { Shelf }
import ./sizes { PackSize, Sizes }
import ./stock { Bin, are_bins_of }
import ./ways {
  are_sizes_of, can_make, counts_of, holds, is_best_within, is_left, makes_none_above,
  makes_none_between,
}

pub data Day {
  answers: List<Answer>,  // for each order
  filled: Size,           // how many of them were filled
  picks: List<Nat>,       // for each size, the packs that all the orders took
  left: List<Bin>,
}

pub spec fn is_answer_from(sizes: Sizes, stock: [Bin], order: Int, answer: Answer) -> Bool {
  opaque
  match answer {
    // The packs add up to exactly the order. The stock has them, and has no better way to make it.
    :filled(packs) => are_sizes_of(stock, packs)
      and packs.sum(some_packs => some_packs.size * some_packs.count.value()) == order
      and is_best_within(stock, stock.size, counts_of(packs), order)

    :impossible(offer) => not is_fillable(sizes.all, order) and is_offer_from(stock, order, offer)
    :short_of_stock(offer) => is_fillable(sizes.all, order) and is_offer_from(stock, order, offer)
  }
}

// The stock makes the amounts that are offered, and nothing between them, such as the order.
spec fn is_offer_from(stock: [Bin], order: Int, offer: Offer) -> Bool {
  below = amount_below(offer)
  never_offers_zero(offer) and below < order and can_make(stock, below) and match offer.above {
    some(above) => above.value() > order
      and can_make(stock, above.value())
      and makes_none_between(stock, below, above.value())
    none => makes_none_above(stock, below)
  }
}

// How many packs an order takes from the bin at `at`.
spec fn taken_by(answer: Answer, at: Int) -> Int {
  if answer is :filled(packs) and 0 <= at < packs.size { packs[at].count.value() } else { 0 }
}

spec fn taken_by_all(stock: [Bin], answers: [Answer]) -> [Int] {
  range_list(0, stock.size).map(at => answers.sum(answer => taken_by(answer, at)))
}

spec data Remaining { bins: List<Bin> }

// The answer is right for what the earlier orders left of the stock.
spec fn is_in_turn(
  sizes: Sizes,
  stock: [Bin],
  earlier: [Answer],
  order: Int,
  answer: Answer,
) -> Bool {
  opaque
  any left: Remaining {
    is_left(stock, taken_by_all(stock, earlier), left.bins)
      and is_answer_from(sizes, left.bins, order, answer)
  }
}

spec fn are_in_turn(sizes: Sizes, stock: [Bin], orders: [Nat], answers: [Answer]) -> Bool {
  answers.size <= orders.size and every turn, answer in answers {
    is_in_turn(sizes, stock, answers[..turn], orders[turn].value(), answer)
  }
}

pub spec fn is_day(sizes: Sizes, stock: [Bin], orders: [Nat], day: Day) -> Bool {
  day.answers.size == orders.size
    and are_in_turn(sizes, stock, orders, day.answers)
    and day.filled == day.answers.count(answer => answer is :filled(_))
    and day.picks.map(pick => pick.value()) == taken_by_all(stock, day.answers)
    and is_left(stock, taken_by_all(stock, day.answers), day.left)
}

pub fn serve_orders(table: Table, stock: [Bin], orders: [Nat]) -> Day {
  proved require are_bins_of(table.sizes, stock)
  claim is_day(table.sizes, stock, orders, result)

  // Nobody is sent for more packs than the shelf holds.
  claim result.picks.size == stock.size
    and every at, bin in stock { holds(bin, result.picks[at].value()) }

  var shelf = Shelf.new(stock), answers = List<Answer>(), filled = 0
  var picks = List.filled(stock.size, Nat.zero())
  for turn, order in orders {
    invariant answers.size == turn and are_in_turn(table.sizes, stock, orders, answers)
    invariant filled == answers.count(earlier => earlier is :filled(_))
    invariant picks.size == stock.size and every at, pick in picks {
      pick.value() == answers.sum(earlier => taken_by(earlier, at))
    }

    invariant is_left(stock, taken_by_all(stock, answers), shelf.bins)

    spec left = Remaining { bins: shelf.bins }
    answer = serve(table, edit shelf, order)
    proof next_is_in_turn(table.sizes, stock, orders, answers, left, answer)
    if answer is :filled(packs) {
      shelf.remove(packs)
      picks = List.filled_by(picks.size, at => picks[at].add(packs[at].count))
      filled += 1
    }

    answers.push(answer)
  }

  Day { answers, filled, picks, left: shelf.bins }
}

proof fn next_is_in_turn(
  sizes: Sizes,
  stock: [Bin],
  orders: [Nat],
  earlier: [Answer],
  left: Remaining,
  answer: Answer,
) {
  require earlier.size < orders.size, are_in_turn(sizes, stock, orders, earlier)
  require is_left(stock, taken_by_all(stock, earlier), left.bins)
  require is_answer_from(sizes, left.bins, orders[earlier.size].value(), answer)
  claim are_in_turn(sizes, stock, orders, earlier + [answer])
}

fn serve(table: Table, edit shelf: Shelf, order: Nat) -> Answer {
  proved require are_bins_of(table.sizes, shelf.bins)
  claim shelf.bins == old shelf.bins
    and is_answer_from(table.sizes, shelf.bins, order.value(), result)

  best = shelf.best_within(order)
  proof ways.packs_add_up(shelf.bins, best.packs)
  if best.amount.compare(order) == 0 { return :filled(take best.packs) }

  offer = Offer.new(take best.amount, least_made_above(edit shelf, order, table.sizes.largest()))
  if can_fill_order(table, order) { :short_of_stock(offer) } else { :impossible(offer) }
}

// If the stock makes more than the order at all, it does so within one pack. This halves that range
// until the least such amount is left.
fn least_made_above(edit shelf: Shelf, order: Nat, largest: PackSize) -> Nat? {
  proved require every bin in shelf.bins { bin.size <= largest }
  claim shelf.bins == old shelf.bins
  claim if result is none { makes_none_above(shelf.bins, order.value()) }
  claim if result is some(above) {
    above.value() > order.value()
      and can_make(shelf.bins, above.value())
      and makes_none_between(shelf.bins, order.value(), above.value())
  }

  proof ways.wide_gap_never_ends(shelf.bins, order.value(), largest)
  var too_little = 0, enough = try most_extra(edit shelf, order, largest)
  while enough - too_little > 1 {
    // The least amount above the order is always between these two.
    invariant makes_none_between(shelf.bins, order.value(), order.value() + too_little + 1)
      and can_make(shelf.bins, order.value() + enough)

    middle = (too_little + enough) / 2
    match most_extra(edit shelf, order, middle) {
      some(extra) => enough = extra
      none => too_little = middle
    }
  }

  order.add(nat(enough))
}

// The most that the stock can make over the order, up to `limit` over. It's none instead of 0.
fn most_extra(edit shelf: Shelf, order: Nat, limit: Int) -> Int? {
  claim shelf.bins == old shelf.bins
  claim if result is none {
    makes_none_between(shelf.bins, order.value(), order.value() + limit + 1)
  }

  claim if result is some(extra) {
    0 < extra <= limit and can_make(shelf.bins, order.value() + extra)
  }

  extra = int(try shelf.most_within(order.add(nat(limit))).checked_sub(order))
  if extra > 0 { extra } else { none }
}
