// What a true report says, byte for byte. report.stet is proved to write just this, so a change of
// wording goes in both. Keep them apart, or one slip would change the code and its claim together.
import big { Nat }
import ./answers { Answer, Offer, Packs, number_of_packs }
import ./gaps { Gaps, are_gaps_of }
import ./orders { is_answer }
import ./picking { Day, is_day }
import ./retirement { Retirement, is_cost }
import ./sizes { PackSize, Sizes }
import ./stock { Bin, Supply }

// These wrap lists, so that a claim can say that there's `any` such list.
pub spec data Passage { text: List<u8> }
pub spec data Answers { all: List<Answer> }
pub spec data Retirements { all: List<Retired> }

pub spec data Retired { size: PackSize, retirement: Retirement? }

pub spec fn is_true_report(
  sizes: Sizes,
  supply: Supply,
  orders: [Nat],
  shown: Size,
  text: [u8],
) -> Bool {
  any gaps: Gaps {
    are_gaps_of(sizes.all, gaps) and any service: Passage {
      is_true_service(sizes, supply, orders, service.text) and any costs: Passage {
        are_true_costs(sizes, orders, shown, costs.text)
          and text == heading(sizes, gaps, orders.size > 0) + service.text + costs.text
      }
    }
  }
}

// The text has a line for each order, and then the pick list if there's stock.
pub spec fn is_true_service(sizes: Sizes, supply: Supply, orders: [Nat], text: [u8]) -> Bool {
  match supply {
    :unlimited => any answers: Answers {
      are_answers(sizes, orders, answers.all) and text == order_lines(orders, answers.all)
    }
    :from_stock(bins, carries) => any day: Day {
      is_day(sizes, bins, orders, day) and text == day_wording(orders, day, carries)
    }
  }
}

// The text has a section on retiring each size.
pub spec fn are_true_costs(sizes: Sizes, orders: [Nat], shown: Size, text: [u8]) -> Bool {
  any retired: Retirements {
    retired.all.size == sizes.all.size
      and are_retired(sizes, orders, shown, retired.all)
      and text == retirement_sections(retired.all, shown)
  }
}

// Each order has the right answer, in its turn.
pub spec fn are_answers(sizes: Sizes, orders: [Nat], answers: [Answer]) -> Bool {
  answers.size == orders.size
    and every at, answer in answers { is_answer(sizes, orders[at].value(), answer) }
}

// The sizes have their right costs, from the smallest on.
pub spec fn are_retired(sizes: Sizes, orders: [Nat], shown: Size, retired: [Retired]) -> Bool {
  retired.size <= sizes.all.size and every at, item in retired {
    item.size == sizes.all[at] and match item.retirement {
      some(cost) => sizes.all.size > 1 and is_cost(sizes.all, item.size, shown, orders, cost)
      none => sizes.all.size == 1
    }
  }
}

pub spec fn heading(sizes: Sizes, gaps: Gaps, has_orders: Bool) -> [u8] {
  "Pack sizes: "
    + sizes.all.map(size => digits(size)).join(", ")
    + "\n"
    + gaps_wording(gaps)
    + if has_orders { "\n\n" } else { "\n" }
}

pub spec fn order_lines(orders: [Nat], answers: [Answer]) -> [u8] {
  if answers.size == 0 or answers.size > orders.size { return "" }
  at = answers.size - 1
  order_lines(orders, answers[..at]) + order_wording(orders[at], answers[at])
}

pub spec fn order_wording(order: Nat, answer: Answer) -> [u8] {
  "Order " + digits(order.value()) + ": " + answer_wording(answer) + "\n"
}

pub spec fn day_wording(orders: [Nat], day: Day, carries: Bool) -> [u8] {
  order_lines(orders, day.answers)
    + "\nOrders filled: "
    + digits(day.filled)
    + " of "
    + digits(orders.size)
    + "\n"
    + pick_lines(day.picks, day.left)
    + if carries { carry_wording(day.left) } else { "" }
}

pub spec fn pick_lines(picks: [Nat], left: [Bin]) -> [u8] {
  if left.size == 0 or left.size > picks.size { return "" }
  at = left.size - 1
  pick_lines(picks, left[..at]) + pick_wording(picks[at], left[at])
}

pub spec fn retirement_sections(retired: [Retired], shown: Size) -> [u8] {
  retired.flat_map(item => "\n" + retirement_wording(item.size, item.retirement, shown))
}

pub spec fn digits(number: Int) -> [u8] { signed_decimal(number) }

pub spec fn counted(count: Int, one: [u8], many: [u8]) -> [u8] {
  digits(count) + " " + if count == 1 { one } else { many }
}

pub spec fn gaps_wording(gaps: Gaps) -> [u8] {
  match gaps {
    :no_gaps => "Every order can be filled."
    :up_to(largest, count) => "The largest unfillable order is "
      + digits(largest)
      + ". In all, "
      + counted(count, "quantity", "quantities")
      + " can't be filled."
    :endless(divisor) =>
      "Unfillable orders never end: every size is a multiple of " + digits(divisor) + "."
  }
}

// Each size that's used, largest first.
pub spec fn pack_terms(packs: [Packs]) -> [List<u8>] {
  packs.reversed()
    .filter(used => used.count.value() > 0)
    .map(used => digits(used.count.value()) + " x " + digits(used.size))
}

pub spec fn packs_wording(packs: [Packs]) -> [u8] {
  if number_of_packs(packs) == 0 { return "no packs" }
  pack_terms(packs).join(" + ") + " (" + counted(number_of_packs(packs), "pack", "packs") + ")"
}

pub spec fn answer_wording(answer: Answer) -> [u8] {
  match answer {
    :filled(packs) => packs_wording(packs)
    :impossible(offer) => "impossible, " + offer_wording(offer)
    :short_of_stock(offer) => "short of stock, " + offer_wording(offer)
  }
}

pub spec fn offer_wording(offer: Offer) -> [u8] {
  match (offer.below, offer.above) {
    (some(below), some(above)) =>
      "nearest are " + digits(below.value()) + " and " + digits(above.value())
    (some(below), none) => "nearest is " + digits(below.value()) + " (nothing above)"
    (none, some(above)) => "nearest is " + digits(above.value()) + " (nothing below)"
    (none, none) => "nothing is left"
  }
}

pub spec fn pick_wording(pick: Nat, left: Bin) -> [u8] {
  "Size " + digits(left.size) + ": pick " + digits(pick.value()) + match left.count {
    some(count) => ", leaving " + digits(count) + "\n"
    none => "\n"
  }
}

// Each size that has a count, even if it's 0.
pub spec fn carry_entries(left: [Bin]) -> [List<u8>] {
  left.filter_map(bin => bin.count.map(count => digits(bin.size) + "=" + digits(count)))
}

pub spec fn carry_wording(left: [Bin]) -> [u8] {
  "Carry over: --stock " + carry_entries(left).join(",") + "\n"
}

// The end of a sentence about some numbers. The dots are there just when some aren't listed.
pub spec fn listing(listed: [List<u8>], is_complete: Bool) -> [u8] {
  if listed.size == 0 { return "." }
  ": " + listed.join(", ") + if is_complete { "" } else { ", ..." }
}

pub spec fn lost_quantities_wording(cost: Retirement) -> [u8] {
  listed = cost.first_lost.map(amount => digits(amount))
  match cost.lost_count {
    some(count) => counted(count, "quantity", "quantities") + listing(listed, listed.size == count)
    none => "infinitely many quantities" + listing(listed, false)
  }
}

pub spec fn gaps_after_wording(gaps: Gaps) -> [u8] {
  match gaps {
    :no_gaps => ""  // Nothing is lost then, so this line is left out.
    :up_to(largest, _) => "The largest unfillable order would be " + digits(largest) + "."
    :endless(divisor) => "Every remaining size is a multiple of " + digits(divisor) + "."
  }
}

pub spec fn lost_orders_wording(lost: [Nat], shown: Size) -> [u8] {
  if lost.size == 0 { return "" }
  listed = lost.first_items(shown).map(order => digits(order.value()))
  "  It would lose "
    + digits(lost.size)
    + " of the orders above"
    + listing(listed, lost.size <= shown)
    + "\n"
}

pub spec fn retirement_wording(size: PackSize, retirement: Retirement?, shown: Size) -> [u8] {
  "Retiring " + digits(size) + " loses " + match retirement {
    none => "every quantity, as it's the only size.\n"
    some(cost) if cost.lost_count == 0 => "nothing, as the other sizes make it.\n"
    some(cost) => lost_quantities_wording(cost)
      + "\n  "
      + gaps_after_wording(cost.gaps)
      + "\n"
      + lost_orders_wording(cost.lost_orders, shown)
  }
}
