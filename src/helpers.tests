import server/scenarios { CommandResult, run_command }
import ./model_stock { Held }
import ./sizes { PackSize, Sizes }
import ./stock { Bin, Count }

// Drawn sizes may repeat, which `Sizes.of` doesn't allow.
pub fn sizes_of(sizes: [Int]) -> Sizes {
  Sizes.of(Set.of(sizes).map(size => PackSize(size))) else panic("a test gave no sizes")
}

pub fn bins_of(stock: [Held]) -> List<Bin> {
  stock.map(held => Bin { size: PackSize(held.size), count: held.count.map(count => Count(count)) })
}

// Runs the tool, which has to succeed, and returns what it printed.
pub fn report_for(arguments: Str, input: Str = "") -> Text {
  result = run_command(arguments, input)
  expect result.exit_code == 0 and result.stderr == ""
  result.stdout
}

pub fn lines_starting(prefix: Str, result: CommandResult) -> List<Text> {
  result.stdout.lines().filter(line => line.starts_with(prefix)).map(line => copy line)
}
