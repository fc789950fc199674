// These tests run the real main on drawn input, and compare its reports with the slow model's, or
// with one another.
import server/scenarios { CommandResult, run_command }
import ./helpers { lines_starting, report_for }
import ./main { with_tool }
import ./model { SmallSizes, model_limit }
import ./model_report { model_report, model_stock_report, summarized }
import ./model_stock { DrawnStock, Held, SmallCount, SmallOrder, held_in }

// The model has to reach the next amount above an order.
type ModelOrder = Int where 0 <= it < model_limit - 100
type Shown = Int where 0 <= it <= 12

// Runs the tool with the first orders as arguments, and the others on standard input.
fn expect_model_report(sizes: [Int], first: [Int], others: [Int], shown: Int) {
  size_list = sizes.map(size => "{size}").join(",")
  arguments = first.map(order => "{order}").join(" ")
  input = others.map(order => "{order}\n").join("")
  result = run_command("{size_list} --show {shown} --file - {arguments}", input)
  expect result.exit_code == 0 and result.stderr == ""
  expect summarized(result.stdout, sizes) == model_report(sizes, first + others, shown)
}

// A stock list can't be empty, so if no size has a count, the smallest gets `first_count`.
fn listed_stock(drawn: DrawnStock, first_count: SmallCount) -> List<Held> {
  var stock = held_in(drawn)
  if stock.all(held => held.count is none) { stock[0].count = first_count }
  stock
}

fn sizes_argument(stock: [Held]) -> Text { stock.map(held => "{held.size}").join(",") }

// Largest first, which isn't the order of the report.
fn stock_option(stock: [Held]) -> Text {
  list = stock.reversed().filter_map(held => held.count.map(count => "{held.size}={count}"))
  "--stock {list.join(",")}"
}

fn order_arguments(orders: [SmallOrder]) -> Text { orders.map(order => "{order}").join(" ") }

// What a user would copy from the report.
fn carried_option(result: CommandResult) -> Text {
  (_, some(rest)) = result.stdout.cut_text("\nCarry over: ") else panic("nothing was carried over")
  copy rest.cut('\n').0
}

test "the printed report is the model's" (
  sizes: SmallSizes,
  first: List<ModelOrder>,
  others: List<ModelOrder>,
  shown: Shown,
) with scenarios {
  with_tool(
    () => expect_model_report(
      Set.of(sizes.map(size => Int(size))).keys(),
      first.map(order => Int(order)),
      others.map(order => Int(order)),
      shown,
    )
  )
}

// Tiny sizes often lose just one quantity, or exactly as many as are shown.
test "the printed report is the model's for every set of sizes up to 7" with scenarios {
  with_tool(() => {
    for set in 1..1 << 7 {
      sizes = [7, 6, 5, 4, 3, 2, 1].filter(size => (set >> (size - 1)) % 2 == 1)
      expect_model_report(sizes, [11, 4, 11], List.filled_by(31, order => order), 2)
    }
  })
}

test "the printed report from stock is the model's" (
  drawn: DrawnStock,
  first_count: SmallCount,
  orders: List<SmallOrder>,
  shown: Shown,
) with scenarios {
  stock = listed_stock(drawn, first_count)
  arguments =
    "{sizes_argument(stock)} {stock_option(stock)} --show {shown} {order_arguments(orders)}"
  with_tool(() => {
    expect report_for(arguments) == model_stock_report(stock, orders, shown, carries: false)
    expect report_for("{arguments} --carry")
      == model_stock_report(stock, orders, shown, carries: true)
  })
}

test "pasting the carried stock into a second run serves the orders as one run would" (
  drawn: DrawnStock,
  first_count: SmallCount,
  earlier: List<SmallOrder>,
  later: List<SmallOrder>,
) with scenarios {
  stock = listed_stock(drawn, first_count)
  start = "{sizes_argument(stock)} --carry"
  with_tool(() => {
    first = run_command("{start} {stock_option(stock)} {order_arguments(earlier)}")
    second = run_command("{start} {carried_option(first)} {order_arguments(later)}")
    whole = run_command("{start} {stock_option(stock)} {order_arguments(earlier + later)}")
    expect lines_starting("Order ", first) + lines_starting("Order ", second)
      == lines_starting("Order ", whole)
    expect carried_option(second) == carried_option(whole)
  })
}
