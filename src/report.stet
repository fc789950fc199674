// Puts the answers into words.
import big { Nat }
import ./answers { Answer, Offer, Packs, number_of_packs }
import ./gaps { Gaps, find_gaps }
import ./orders { Tables, answer, tables_for }
import ./picking { Day, serve_orders }
import ./remainders { Table }
import ./retirement { Retirement, losses_leave_gaps, retire }
import ./sizes { PackSize, Sizes }
import ./stock { Bin, Supply, are_bins_of, format_stock }
import ./wording { Answers, Passage, Retired, Retirements }

pub fn report(sizes: Sizes, supply: Supply, orders: [Nat], shown: Size) -> Text {
  proved require supply is not :from_stock(bins, _) or are_bins_of(sizes, bins)
  claim wording.is_true_report(sizes, supply, orders, shown, result)

  // Packs from stock don't come from the tables, so those needn't grow to suit the orders.
  tables = tables_for(sizes, if supply is :unlimited { orders } else { [] })
  gaps = find_gaps(tables.table)
  var text = "Pack sizes: {comma_list(sizes.all)}\n{describe_gaps(gaps)}\n"
  if not orders.is_empty() { text.add("\n") }
  match supply {
    :unlimited => add_unlimited(edit text, tables, orders)
    :from_stock(bins, carries) => add_from_stock(edit text, tables.table, bins, carries, orders)
  }

  text.add(describe_costs(tables.table, orders, shown))
  text
}

spec fn adds_service(
  sizes: Sizes,
  supply: Supply,
  orders: [Nat],
  before: [u8],
  after: [u8],
) -> Bool {
  any added: Passage {
    after == before + added.text and wording.is_true_service(sizes, supply, orders, added.text)
  }
}

// Each answer is worded as soon as it's found, so that they needn't all be kept.
fn add_unlimited(edit text: Text, tables: Tables, orders: [Nat]) {
  claim adds_service(tables.table.sizes, :unlimited, orders, old text, text)

  spec var answers = Answers { all: [] }
  for at, order in orders {
    invariant wording.are_answers(tables.table.sizes, orders[..at], answers.all)
    invariant text == old text + wording.order_lines(orders, answers.all)

    given = answer(tables, order)
    add_order_line(edit text, order, given)
    spec answers = Answers { all: answers.all + [given] }
  }

  spec added = Passage { text: wording.order_lines(orders, answers.all) }
  prove wording.is_true_service(tables.table.sizes, :unlimited, orders, added.text)
}

fn add_from_stock(edit text: Text, table: Table, bins: List<Bin>, carries: Bool, orders: [Nat]) {
  proved require are_bins_of(table.sizes, bins)
  claim adds_service(table.sizes, :from_stock(bins, carries), orders, old text, text)

  day = serve_orders(table, bins, orders)
  text.add(describe_day(orders, day, carries))
  spec added = Passage { text: wording.day_wording(orders, day, carries) }
  prove wording.is_true_service(table.sizes, :from_stock(bins, carries), orders, added.text)
}

fn describe_costs(table: Table, orders: [Nat], shown: Size) -> Text {
  claim wording.are_true_costs(table.sizes, orders, shown, result)

  var text = ""
  spec var retired = Retirements { all: [] }
  for at, size in table.sizes.all {
    invariant retired.all.size == at
      and wording.are_retired(table.sizes, orders, shown, retired.all)
    invariant text == wording.retirement_sections(retired.all, shown)

    retirement = retire(table, size, shown, orders)
    text.add("\n{describe_retirement(size, retirement, shown)}")
    spec retired = Retirements { all: retired.all + [Retired { size, retirement }] }
  }

  text
}

fn add_order_line(edit text: Text, order: Nat, given: Answer) {
  claim text == old text + wording.order_wording(order, given)

  text.add("Order {order}: ")
  match given {
    :filled(packs) => text.add("{describe_packs(packs)}\n")
    :impossible(offer) => text.add("impossible, {describe_offer(offer)}\n")
    :short_of_stock(offer) => text.add("short of stock, {describe_offer(offer)}\n")
  }
}

fn describe_offer(offer: Offer) -> Text {
  claim result == wording.offer_wording(offer)

  match (offer.below, offer.above) {
    (some(below), some(above)) => "nearest are {below} and {above}"
    (some(below), none) => "nearest is {below} (nothing above)"
    (none, some(above)) => "nearest is {above} (nothing below)"
    (none, none) => "nothing is left"
  }
}

// The order lines, and then the pick list.
fn describe_day(orders: [Nat], day: Day, carries: Bool) -> Text {
  claim result == wording.day_wording(orders, day, carries)

  var text = ""
  for at, given in day.answers {
    invariant text == wording.order_lines(orders, day.answers[..at])

    add_order_line(edit text, orders[at], given)
  }

  text.add("\nOrders filled: {day.filled} of {orders.size}\n")
  spec before = text
  for at, bin in day.left {
    invariant text == before + wording.pick_lines(day.picks, day.left[..at])

    text.add(describe_pick(day.picks[at], bin))
  }

  if carries { text.add(describe_carry(day.left)) }
  text
}

fn describe_pick(pick: Nat, left: Bin) -> Text {
  claim result == wording.pick_wording(pick, left)

  match left.count {
    some(count) => "Size {left.size}: pick {pick}, leaving {count}\n"
    none => "Size {left.size}: pick {pick}\n"
  }
}

fn describe_carry(left: [Bin]) -> Text {
  claim result == wording.carry_wording(left)

  "Carry over: --stock {format_stock(left)}\n"
}

fn describe_packs(packs: [Packs]) -> Text {
  claim result == wording.packs_wording(packs)

  var total = Nat.zero(), terms = List<Text>()
  for at, some_packs in reverse packs {
    invariant total.value() == number_of_packs(packs[at..])
    invariant terms == wording.pack_terms(packs[at..])

    total = total.add(some_packs.count)
    if not some_packs.count.is_zero() { terms.push("{some_packs.count} x {some_packs.size}") }
  }

  if total.is_zero() { return "no packs" }
  noun = if total.to_u64() == 1 { "pack" } else { "packs" }
  "{terms.join(" + ")} ({total} {noun})"
}

fn describe_gaps(gaps: Gaps) -> Text {
  claim result == wording.gaps_wording(gaps)

  match gaps {
    :no_gaps => "Every order can be filled."
    :up_to(largest, count) =>
      "The largest unfillable order is {largest}. In all, {quantities(count)} can't be filled."
    :endless(divisor) => "Unfillable orders never end: every size is a multiple of {divisor}."
  }
}

fn describe_retirement(size: PackSize, retirement: Retirement?, shown: Size) -> Text {
  proved require retirement is not some(cost) or losses_leave_gaps(cost)
  claim result == wording.retirement_wording(size, retirement, shown)

  cost = retirement else return "Retiring {size} loses every quantity, as it's the only size.\n"
  if cost.lost_count == 0 {
    return "Retiring {size} loses nothing, as the other sizes make it.\n"
  }

  how_many = cost.lost_count.map(count => quantities(count)) else "infinitely many quantities"
  var text = "Retiring {size} loses {how_many}{examples(cost.first_lost, cost.lost_count)}\n"
  text.add("  {describe_gaps_after(cost.gaps)}\n")

  orders = cost.lost_orders
  if not orders.is_empty() {
    listed = examples(orders.first_items(shown), orders.size)
    text.add("  It would lose {orders.size} of the orders above{listed}\n")
  }

  text
}

fn describe_gaps_after(gaps: Gaps) -> Text {
  proved require gaps is not :no_gaps

  match gaps {
    :no_gaps => never
    :up_to(largest, _) => "The largest unfillable order would be {largest}."
    :endless(divisor) => "Every remaining size is a multiple of {divisor}."
  }
}

// Ends a sentence with the first items of a list, which has `total` items, or none if it's endless.
fn examples<T: Shown>(first: [T], total: Int?) -> Text {
  if first.is_empty() { return "." }
  if total == first.size { ": {comma_list(first)}" } else { ": {comma_list(first)}, ..." }
}

fn quantities(count: Int) -> Text {
  if count == 1 { "1 quantity" } else { "{count} quantities" }
}

fn comma_list<T: Shown>(items: [T]) -> Text { items.map(item => "{item}").join(", ") }
