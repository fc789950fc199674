// The whole report as the slow model would give it, and a reader for the one part that the rules
// leave open. It shares no code with report.stet.
import ./model { largest_small_size, model_limit }
import ./model_stock { Held, Served, serve_from }

// A filled order only has its numbers of packs here, as in the report that `summarized` returns.
pub fn model_report(typed_sizes: [Int], orders: [Int], shown: Int) -> Text {
  sizes = typed_sizes.sorted()
  fewest = model.fewest_packs(sizes)
  order_lines = orders.map(order => "Order {order}: {answer_to(order, sizes, fewest)}")
  whole_report(sizes, orders, shown, order_lines, pick_list: [])
}

// With stock, the rules leave nothing open, so this is the report as it's printed.
pub fn model_stock_report(stock: [Held], orders: [Int], shown: Int, carries: Bool) -> Text {
  sizes = stock.map(held => held.size)
  var order_lines = List<Text>()
  var left = copy stock, picks = List.filled(sizes.size, 0), filled = 0
  for order in orders {
    served = serve_from(edit left, order)
    order_lines.push("Order {order}: {stock_answer_to(order, sizes, served)}")
    counts = served.counts else continue
    for at, count in counts { picks[at] += count }
    filled += 1
  }

  var pick_list: List<Text> = ["Orders filled: {filled} of {orders.size}"], carried = List<Text>()
  for at, held in left {
    leaving = held.count.map(count => ", leaving {count}") else ""
    pick_list.push("Size {held.size}: pick {picks[at]}{leaving}")
    if held.count is some(count) { carried.push("{held.size}={count}") }
  }

  if carries { pick_list.push("Carry over: --stock {carried.join(",")}") }
  whole_report(sizes, orders, shown, order_lines, pick_list)
}

// There's a blank line between paragraphs, and one that has no lines is left out.
fn whole_report(
  sizes: [Int],
  orders: [Int],
  shown: Int,
  order_lines: List<Text>,
  pick_list: List<Text>,
) -> Text {
  heading: List<Text> = ["Pack sizes: {comma_separated(sizes)}", gaps_line(sizes)]
  var paragraphs: List<List<Text>> = [heading, order_lines, pick_list]
  for size in sizes {
    paragraphs.push(retirement_lines(size, sizes, orders, shown))
  }

  paragraphs.filter(lines => not lines.is_empty()).map(lines => lines.join("\n") + "\n").join("\n")
}

fn stock_answer_to(order: Int, sizes: [Int], served: Served) -> Text {
  if order == 0 { return "no packs" }
  if served.counts is some(counts) {
    var terms = List<Text>()
    for at, count in reverse counts {
      if count > 0 { terms.push("{count} x {sizes[at]}") }
    }

    return "{terms.join(" + ")} ({counted(counts.sum(), "pack", "packs")})"
  }

  reason = if unfillable(sizes).has(order) { "impossible" } else { "short of stock" }
  match (served.below, served.above) {
    (some(below), some(above)) => "{reason}, nearest are {below} and {above}"
    (none, some(above)) => "{reason}, nearest is {above} (nothing below)"
    (some(below), none) => "{reason}, nearest is {below} (nothing above)"
    (none, none) => "{reason}, nothing is left"
  }
}

fn gaps_line(sizes: [Int]) -> Text {
  if common_divisor(sizes) > 1 {
    return "Unfillable orders never end: every size is a multiple of {common_divisor(sizes)}."
  }

  missed = unfillable(sizes)
  largest = missed.last() else return "Every order can be filled."
  count = counted(missed.size, "quantity", "quantities")
  "The largest unfillable order is {largest}. In all, {count} can't be filled."
}

fn answer_to(order: Int, sizes: [Int], fewest: [Int?]) -> Text {
  if order == 0 { return "no packs" }
  if fewest[order] is some(packs) {
    return summary(packs, model.most_packs_of(sizes[sizes.size - 1], fewest, order) else 0)
  }

  var below = order, above = order
  while fewest[below] is none { below -= 1 }
  while fewest[above] is none { above += 1 }
  if below == 0 { return "impossible, nearest is {above} (nothing below)" }
  "impossible, nearest are {below} and {above}"
}

fn retirement_lines(size: Int, sizes: [Int], orders: [Int], shown: Int) -> List<Text> {
  others = sizes.filter(other => other != size)
  if others.is_empty() {
    return ["Retiring {size} loses every quantity, as it's the only size."]
  }

  missed_today = Set.of(unfillable(sizes))
  missed_after = unfillable(others)
  lost = missed_after.filter(amount => not missed_today.has(amount))
  if lost.is_empty() {
    return ["Retiring {size} loses nothing, as the other sizes make it."]
  }

  // Losses that end do so in the first half of the model's range.
  how_many = if lost.any(amount => amount > model_limit / 2) {
    "infinitely many quantities"
  } else {
    counted(lost.size, "quantity", "quantities")
  }

  var lines: List<Text> = ["Retiring {size} loses {how_many}{listing(lost, shown)}"]
  if common_divisor(others) > 1 {
    lines.push("  Every remaining size is a multiple of {common_divisor(others)}.")
  } else {
    lines.push("  The largest unfillable order would be {missed_after[missed_after.size - 1]}.")
  }

  lost_orders = orders.filter(order => lost.has(order))
  if lost_orders.size > 0 {
    lines.push(
      "  It would lose {lost_orders.size} of the orders above{listing(lost_orders, shown)}"
    )
  }

  lines
}

fn unfillable(sizes: [Int]) -> List<Int> {
  var missed = List<Int>()
  for amount, packs in model.fewest_packs(sizes) {
    if packs is none { missed.push(amount) }
  }

  missed
}

fn common_divisor(sizes: [Int]) -> Int {
  var divisor = largest_small_size
  while sizes.any(size => size % divisor != 0) { divisor -= 1 }
  divisor
}

fn listing(numbers: [Int], shown: Int) -> Text {
  if shown == 0 { return "." }
  if numbers.size <= shown { return ": {comma_separated(numbers)}" }
  ": {comma_separated(numbers[..shown])}, ..."
}

fn comma_separated(numbers: [Int]) -> Text { numbers.map(number => "{number}").join(", ") }

fn counted(count: Int, one: Str, many: Str) -> Text {
  if count == 1 { "1 {one}" } else { "{count} {many}" }
}

fn summary(packs: Int, of_largest: Int) -> Text { "{packs} in all, {of_largest} of the largest" }

// Several combinations may be equally good. So this reads back each one in a printed report, checks
// that it makes its order, and replaces it with the numbers that the rules do fix.
pub fn summarized(report: Str, sizes: [Int]) -> Text {
  report.split('\n').map(line => summarized_line(line, sizes)).join("\n")
}

fn summarized_line(line: Str, sizes: [Int]) -> Text {
  (heading, some(answer)) = line.cut_text(": ") else return copy line
  (terms, some(total)) = answer.cut_text(" (") else return copy line
  if not terms.contains(" x ") { return copy line }

  var amount = 0, packs = 0, of_largest = 0, previous_size = Int.max_value()
  for term in terms.split_text(" + ") {
    (count_text, some(size_text)) = term.cut_text(" x ") else panic("no size in {line}")
    count = count_text.parse_digits(10) else panic("a bad count in {line}")
    size = size_text.parse_digits(10) else panic("a bad size in {line}")
    expect count > 0 and sizes.has(size) and size < previous_size
    previous_size = size
    amount += count * size
    packs += count
    if size == sizes.max() { of_largest = count }
  }

  expect heading == "Order {amount}"
  expect total == "{counted(packs, "pack", "packs")})"
  "{heading}: {summary(packs, of_largest)}"
}
