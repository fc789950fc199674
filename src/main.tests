// These tests run the real main on a simulated machine.
import server/scenarios { CommandResult, run_command, start_command, write_file }
import ./model { SmallSizes, model_limit }
import ./model_report { model_report, summarized }

fn with_tool(scene: fn()) { scenarios.run(main, autostart: false, scene) }

fn refusal(message: Str) -> CommandResult {
  CommandResult { exit_code: 2, stderr: "packs: {message}\n" }
}

test "the report begins with the sizes as they were understood" with scenarios {
  with_tool(() => {
    expect run_command("20,6,9,6").stdout.starts_with("Pack sizes: 6, 9, 20\n")
  })
}

test "a largest unfillable order is given only if there is one" with scenarios {
  with_tool(() => {
    expect run_command("6,9,20").stdout.lines()[1]
      == "The largest unfillable order is 43. In all, 22 quantities can't be filled."
    expect run_command("2,3").stdout.lines()[1]
      == "The largest unfillable order is 1. In all, 1 quantity can't be filled."
    expect run_command("1,5").stdout.lines()[1] == "Every order can be filled."
    expect run_command("6,9").stdout.lines()[1]
      == "Unfillable orders never end: every size is a multiple of 3."
    expect not run_command("6,9,21").stdout.contains("largest")
  })
}

fn order_lines(result: CommandResult) -> List<Text> {
  result.stdout.lines().filter(line => line.starts_with("Order ")).map(line => copy line)
}

test "each order gets a line, in the order given" with scenarios {
  with_tool(() => {
    expect order_lines(run_command("6,9,20 44 0 9 43 9 1000000000000000000000000000001")) == [
      "Order 44: 1 x 20 + 2 x 9 + 1 x 6 (4 packs)",
      "Order 0: no packs",
      "Order 9: 1 x 9 (1 pack)",
      "Order 43: impossible, nearest are 42 and 44",
      "Order 9: 1 x 9 (1 pack)",
      "Order 1000000000000000000000000000001: 49999999999999999999999999999 x 20 + 1 x 9 + 2 x 6"
        + " (50000000000000000000000000002 packs)",
    ]
  })
}

test "an impossible order is offered the nearest amounts" with scenarios {
  with_tool(() => {
    expect order_lines(run_command("12,20 5 26 1000000000000000000000000000001")) == [
      "Order 5: impossible, nearest is 12 (nothing below)",
      "Order 26: impossible, nearest are 24 and 32",
      "Order 1000000000000000000000000000001: impossible, nearest are"
        + " 1000000000000000000000000000000 and 1000000000000000000000000000004",
    ]
  })
}

test "orders from a file or standard input come after the others" with scenarios {
  with_tool(() => {
    expected = run_command("6,9,20 7 44 43 9")
    write_file("orders", "44\r\n\r\n  43 \r\n9")
    expect run_command("6,9,20 --file orders 7") == expected
    expect run_command("6,9,20 7 -f -", input: "44\n43\n9\n") == expected
    expect run_command("6,9,20 -f -", input: "") == run_command("6,9,20")
  })
}

test "a byte order mark is ignored, and a line may be longer than one read" with scenarios {
  with_tool(() => {
    write_file("orders", "\u{feff}44\n{"0".repeat(70_000)}43\n \t\n9")
    expect run_command("6,9,20 -f orders") == run_command("6,9,20 44 43 9")
  })
}

test "a missing file or a bad line is refused" with scenarios {
  with_tool(() => {
    expect run_command("6,9 -f orders") == refusal("\"orders\": no such file or folder")
    expect run_command("6,9 -f -", input: "12\n\n1 000\n")
      == refusal("the order on line 3 isn't a whole number, 0 or more")
    write_file("orders", [0x31, 0xff])
    expect run_command("6,9 -f orders")
      == refusal("the order on line 1 isn't a whole number, 0 or more")
  })
}

test "a second file is refused, so that the first one's orders aren't dropped" with scenarios {
  with_tool(() => {
    write_file("monday", "12\n")
    write_file("tuesday", "15\n")
    expect run_command("6,9 -f monday --file tuesday")
      == refusal("--file was given twice (see --help)")
  })
}

test "one bad order stops the run before anything is printed" with scenarios {
  bad = each("-3", "1.5", "1e6", "1,000", "ten")
  with_tool(() => {
    expect run_command("6,9 12 {bad}")
      == refusal("the order \"{bad}\" isn't a whole number, 0 or more")
  })
}

fn retirement_lines(result: CommandResult) -> List<Text> {
  result.stdout.lines().filter(line => line.starts_with("Retiring ")).map(line => copy line)
}

test "each size gets the cost of retiring it" with scenarios {
  with_tool(() => {
    expect run_command("2,3,4").stdout == """
      Pack sizes: 2, 3, 4
      The largest unfillable order is 1. In all, 1 quantity can't be filled.

      Retiring 2 loses 2 quantities: 2, 5
        The largest unfillable order would be 5.

      Retiring 3 loses infinitely many quantities: 3, 5, 7, 9, 11, 13, 15, 17, 19, 21, ...
        Every remaining size is a multiple of 2.

      Retiring 4 loses nothing, as the other sizes make it.

      """
    expect retirement_lines(run_command("7"))
      == ["Retiring 7 loses every quantity, as it's the only size."]
  })
}

test "a retirement names the given orders that it would lose" with scenarios {
  with_tool(() => {
    expect run_command("6,9,20 44 43 100 15 --show 1").stdout == """
      Pack sizes: 6, 9, 20
      The largest unfillable order is 43. In all, 22 quantities can't be filled.

      Order 44: 1 x 20 + 2 x 9 + 1 x 6 (4 packs)
      Order 43: impossible, nearest are 42 and 44
      Order 100: 5 x 20 (5 packs)
      Order 15: 1 x 9 + 1 x 6 (2 packs)

      Retiring 6 loses 54 quantities: 6, ...
        The largest unfillable order would be 151.
        It would lose 2 of the orders above: 44, ...

      Retiring 9 loses infinitely many quantities: 9, ...
        Every remaining size is a multiple of 2.
        It would lose 1 of the orders above: 15

      Retiring 20 loses infinitely many quantities: 20, ...
        Every remaining size is a multiple of 3.
        It would lose 2 of the orders above: 44, ...

      """
  })
}

test "--show sets how many lost quantities are listed" with scenarios {
  with_tool(() => {
    expect retirement_lines(run_command("2,3,4 --show 0"))[0] == "Retiring 2 loses 2 quantities."
    expect retirement_lines(run_command("2,3,4 --show 1"))[0]
      == "Retiring 2 loses 2 quantities: 2, ..."
    expect retirement_lines(run_command("2,3,4 --show 2"))[0]
      == "Retiring 2 loses 2 quantities: 2, 5"
    expect run_command("2,3,4 --show -1").exit_code == 2
  })
}

// Runs the tool with the first orders as arguments, and the others on standard input.
fn expect_model_report(sizes: [Int], first: [Int], others: [Int], shown: Int) {
  size_list = sizes.map(size => "{size}").join(",")
  arguments = first.map(order => "{order}").join(" ")
  input = others.map(order => "{order}\n").join("")
  result = run_command("{size_list} --show {shown} --file - {arguments}", input)
  expect result.exit_code == 0 and result.stderr == ""
  expect summarized(result.stdout, sizes) == model_report(sizes, first + others, shown)
}

// The model has to reach the next amount above an order.
type ModelOrder = Int where 0 <= it < model_limit - 100
type Shown = Int where 0 <= it <= 12

test "the printed report is the model's" (
  sizes: SmallSizes,
  first: List<ModelOrder>,
  others: List<ModelOrder>,
  shown: Shown,
) with scenarios {
  with_tool(
    () => expect_model_report(
      sizes.map(size => Int(size)),
      first.map(order => Int(order)),
      others.map(order => Int(order)),
      shown,
    )
  )
}

// Tiny sizes often lose just one quantity, or exactly as many as are shown.
test "the printed report is the model's for every set of sizes up to 7" with scenarios {
  with_tool(() => {
    for set in 1..1 << 7 {
      sizes = [7, 6, 5, 4, 3, 2, 1].filter(size => (set >> (size - 1)) % 2 == 1)
      expect_model_report(sizes, [11, 4, 11], List.filled_by(31, order => order), 2)
    }
  })
}

test "bad sizes are refused" with scenarios {
  with_tool(() => {
    expect run_command("6,0") == refusal(
      "the sizes have to be whole numbers from 1 to 2147483647, with commas between them"
    )
    expect run_command("").exit_code == 2
  })
}

test "a reader that goes away ends the tool with 141" with scenarios {
  with_tool(() => {
    process = start_command("6,9,20")
    process.close_output()
    expect process.wait_for_exit(1m) == 141
  })
}
