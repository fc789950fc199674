// packs SIZES [ORDER...] [--file FILE] [--show N]
//
// Reads the command line and the orders, and prints the report.
import big { Nat }
import cli
import io
import system
import ./orders { parse_order }
import ./report { report }
import ./sizes { Sizes, max_size }

// Fills orders from whole packs, and shows what retiring each pack size would cost.
data Options {
  sizes: Text,            // the pack sizes, such as 6,9,20
  orders: List<Text>,     // the quantities to fill
  file: cli.FileOrDash?,  // more orders, one on each line
  show: Size = 10,        // how many lost quantities and orders to list for each size
}

Options is cli.Cli {
  sizes as "SIZES", orders as "ORDER", file as "-f --file FILE", show as "--show N"
}

// The ways that a run can fail. Each one holds the message for the user.
type Failure = bad_input(Text) | write_failed(Text)

const not_an_order: Str = "isn't a whole number, 0 or more"

fn read_sizes(text: Str) -> Sizes {
  Sizes.parse(text) else fail Failure.bad_input(
    "the sizes have to be whole numbers from 1 to {max_size}, with commas between them"
  )
}

fn read_orders(options: Options) -> List<Nat> {
  var orders = options.orders.map(text => {
    parse_order(text) else fail Failure.bad_input("the order \"{text}\" {not_an_order}")
  })

  file = options.file else return orders
  var line_number = 0
  io.reader_or_stdin(file.path()).each_line(line => {
    line_number += 1
    if line.trim().is_empty() { return }
    order = parse_order(line.utf8_lossy())
    orders.push(order else fail Failure.bad_input("the order on line {line_number} {not_an_order}"))
  }) catch io.Error(e) {
    fail Failure.bad_input("{e}")
  }

  orders
}

fn run(options: Options) {
  output = report(read_sizes(options.sizes), read_orders(options), options.show)
  io.with_stdout(add => add(output)) catch e {
    fail Failure.write_failed("the output is incomplete: {e.text()}")
  }
}

// Prints the message on standard error, with any control characters escaped, and returns the code.
fn report_error(exit_code: u8, message: Str) -> u8 {
  io.report(exit_code, "packs: {system.unquoted_line(message)}")
}

fn main() -> u8 {
  // Otherwise the last --file would win, and the orders in the others would go unanswered.
  options = cli.read<Options>("packs", reject_repeats: true) catch e { return cli.report(e) }
  run(options) catch failure {
    return match failure {
      :bad_input(message) => report_error(2, message)
      :write_failed(message) => report_error(3, message)
    }
  }

  0
}
