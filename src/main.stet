// packs SIZES [ORDER...] [--file FILE] [--stock LIST [--carry]] [--show N]
//
// Reads the command line and the orders, and prints the report.
import big { Nat }
import cli
import io
import system
import ./numerals { are_numbers }
import ./orders { are_typed_orders, parse_order }
import ./report { report }
import ./sizes { Sizes, are_typed_sizes, is_size_list, max_size }
import ./stock { Bin, Supply, is_stock_list, is_typed_stock, max_count, parse_stock }
import ./wording { is_true_report }

// Fills orders from whole packs, and shows what retiring each pack size would cost.
data Options {
  sizes: Text,            // the pack sizes, such as 6,9,20
  orders: List<Text>,     // the quantities to fill
  file: cli.FileOrDash?,  // more orders, one on each line
  stock: Text?,           // how many packs of each size are held, such as 6=4,20=2
  carry: Bool,            // end the pick list with what's left, as the next run's --stock
  show: Size = 10,        // how many lost quantities and orders to list for each size
}

Options is cli.Cli {
  sizes as "SIZES",
  orders as "ORDER",
  file as "-f --file FILE",
  stock as "--stock LIST",
  carry as "--carry",
  show as "--show N"
}

// The ways that a run can fail. Each one holds the message for the user.
type Failure = bad_input(Text) | write_failed(Text)

const not_an_order: Str = "isn't a whole number, 0 or more"

// The lines that have been read so far, without the blank ones.
spec fn order_lines() -> [[u8]] {
  io.Reader.read_line.calls.flat_map(call => unless_blank(call.result else none))
}

spec fn unless_blank(line: [u8]?) -> [[u8]] {
  if line is some(text) and text.trim().size > 0 { [text] } else { [] }
}

// The orders as they were typed: those on the command line, and then those in the file.
spec fn typed_orders(options: Options) -> [[u8]] {
  options.orders.map(text => text.bytes) + order_lines()
}

spec fn is_unreadable() -> Bool { io.reader_or_stdin failed _ or io.Reader.read_line failed _ }

// `reject_repeats` only refuses the options that take a value.
fn is_carry_repeated() -> Bool { Env.args().count(arg => arg == "--carry") > 1 }

fn read_sizes(text: Str) -> Sizes {
  Sizes.parse(text) else fail Failure.bad_input(
    "the sizes have to be whole numbers from 1 to {max_size}, with commas between them"
      + " and none listed twice (sizes take no thousands commas)"
  )
}

fn read_stock(text: Str, sizes: Sizes) -> List<Bin> {
  parse_stock(text, sizes) else fail Failure.bad_input(
    "the stock has to be a list such as 6=4,20=2, of sizes that are on sale, each at most once,"
      + " and counts from 0 to {max_count}"
  )
}

fn read_supply(options: Options, sizes: Sizes) -> Supply {
  stock = options.stock.map(text => read_stock(text, sizes))
  if is_carry_repeated() {
    fail Failure.bad_input("--carry was given twice (see --help)")
  }

  match take stock {
    some(bins) => :from_stock(bins, carries: options.carry)
    none if options.carry =>
      fail Failure.bad_input("--carry needs --stock, as it lists what's left of the stock")
    none => :unlimited
  }
}

fn read_orders(options: Options) -> List<Nat> {
  claim if succeeds { are_typed_orders(typed_orders(options), result) }
  claim succeeds == (are_numbers(typed_orders(options)) and not is_unreadable())
  claim succeeds or fails :bad_input(_)
  claim if succeeds and options.file is not none { last io.Reader.read_line returned none }

  var orders = options.orders.map(text => {
    parse_order(text) else fail Failure.bad_input("the order \"{text}\" {not_an_order}")
  })

  file = options.file else return orders
  orders.append(read_order_file(file.path()) catch io.Error(e) { fail Failure.bad_input("{e}") })
  orders
}

// Reads standard input if there's no path.
fn read_order_file(path: Path?) -> List<Nat> {
  claim if succeeds { are_typed_orders(order_lines(), result) }
  claim succeeds == (are_numbers(order_lines()) and not is_unreadable())
  claim if succeeds { last io.Reader.read_line returned none }

  var input = io.reader_or_stdin(path), orders = List<Nat>(), line_number = 0
  while input.read_line() is some(line) {
    invariant are_typed_orders(order_lines(), orders) and not is_unreadable()

    line_number += 1
    if line.trim().is_empty() { continue }
    order = parse_order(line)
    orders.push(order else fail Failure.bad_input("the order on line {line_number} {not_an_order}"))
  }

  orders
}

spec fn is_typed_supply(options: Options, sizes: Sizes, supply: Supply) -> Bool {
  match supply {
    :unlimited => options.stock is none and not options.carry
    :from_stock(bins, carries) =>
      options.stock is some(list) and is_typed_stock(list, sizes, bins) and carries == options.carry
  }
}

// All that has been printed is a true report on the sizes, stock and orders that were typed.
spec fn has_printed_report(options: Options) -> Bool {
  any report(sizes, supply, orders, shown) returned text {
    are_typed_sizes(options.sizes, sizes.all)
      and is_typed_supply(options, sizes, supply)
      and are_typed_orders(typed_orders(options), orders)
      and (options.file is none or last io.Reader.read_line returned none)
      and shown == options.show
      and is_true_report(sizes, supply, orders, shown, text)
      and io.printed() == text.bytes
  }
}

spec fn is_good_input(options: Options) -> Bool {
  is_size_list(options.sizes)
    and (options.stock is not some(list) or is_stock_list(list, options.sizes))
    and (options.stock is not none or not options.carry)
    and not is_carry_repeated returned true
    and are_numbers(typed_orders(options))
    and not is_unreadable()
}

fn run(options: Options) {
  claim if succeeds { has_printed_report(options) }

  // Only bad input is refused, and then nothing is printed.
  claim (fails :bad_input(_)) == not is_good_input(options)
  claim if fails :bad_input(_) { io.printed() == "".bytes }
  claim if fails :write_failed(_) { io.with_stdout failed _ }

  sizes = read_sizes(options.sizes)
  supply = read_supply(options, sizes)
  output = report(sizes, supply, read_orders(options), options.show)
  io.with_stdout(add => add(output)) catch e {
    fail Failure.write_failed("the output is incomplete: {e.text()}")
  }
}

// Prints the message on standard error, with any control characters escaped, and returns the code.
fn report_error(exit_code: u8, message: Str) -> u8 {
  io.report(exit_code, "packs: {system.unquoted_line(message)}")
}

fn main() -> u8 {
  // It exits with 2 just when the input is bad. Otherwise it prints the report and exits with 0,
  // unless the output is lost.
  claim cli.read<Options> failed _ or any cli.read<Options> returned options {
    (result == 2) == not is_good_input(options)
      and (if result == 2 { io.printed() == "".bytes })
      and (if result == 0 { has_printed_report(options) })
      and (result == 0 or result == 2 or result == 3 and io.with_stdout failed _)
  }

  // A command line that can't be split into options is reported, and so is a repeated option.
  // Otherwise the last --file would win, and the orders in the others would go unanswered.
  claim if cli.read<Options> failed _ { result == 2 }
  claim before cli.read<Options>(reject_repeats: rejects) { rejects }

  // No order is called unreadable for being long.
  claim before io.Reader.read_line(_, max_bytes) { max_bytes == system.no_limit }

  // The only lines that are read are those of the file that was named.
  claim never uses files except [io.reader_or_stdin, io.Reader.read_line]
  claim never uses Stdin except [io.reader_or_stdin, io.Reader.read_line]
  claim before io.reader_or_stdin(path) {
    not io.reader_or_stdin called and any cli.read<Options> returned options {
      options.file is some(file) and identical(path, file.path())
    }
  }

  options = cli.read<Options>("packs", reject_repeats: true) catch e { return cli.report(e) }
  run(options) catch failure {
    return match failure {
      :bad_input(message) => report_error(2, message)
      :write_failed(message) => report_error(3, message)
    }
  }

  0
}
