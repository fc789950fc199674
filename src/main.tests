// These tests run the real main on a simulated machine, and are about what it reads and what it
// refuses. Those about what it prints are in report.tests.
import server/scenarios { CommandResult, run_command, start_command, write_file }

pub fn with_tool(scene: fn()) { scenarios.run(main, autostart: false, scene) }

fn refusal(message: Str) -> CommandResult {
  CommandResult { exit_code: 2, stderr: "packs: {message}\n" }
}

// Reading the sizes

test "the report begins with the sizes as they were understood" with scenarios {
  with_tool(() => {
    expect run_command("20,6,9").stdout.starts_with("Pack sizes: 6, 9, 20\n")
  })
}

test "a thousands comma that repeats no size is still a separator" with scenarios {
  with_tool(() => {
    expect run_command("250,1,500").stdout.starts_with("Pack sizes: 1, 250, 500\n")
  })
}

test "bad sizes are refused" with scenarios {
  with_tool(() => {
    expect run_command("6,0") == refusal(
      "the sizes have to be whole numbers from 1 to 10000000, with commas between them"
        + " and none listed twice (sizes take no thousands commas)"
    )
    expect run_command("").exit_code == 2
  })
}

test "a size that's listed twice is refused, as a thousands comma may have split one"
    with scenarios {
  sizes = each("250,500,1,500", "6,06", "'6, 6'", "1,250,1,500")
  with_tool(() => {
    result = run_command("{sizes} 760")
    expect result.exit_code == 2 and result.stdout == ""
    expect result.stderr.contains("twice") and result.stderr.contains("no thousands commas")
  })
}

test "a size above ten million is refused" with scenarios {
  sizes = each("10000001", "2,10000001", "3,44444444", "2,1000000000")
  with_tool(() => {
    result = run_command("{sizes} 5")
    expect result.exit_code == 2 and result.stdout == "" and result.stderr.contains(" 10000000,")
  })
}

// Reading the orders

test "orders from a file or standard input come after the others" with scenarios {
  with_tool(() => {
    expected = run_command("6,9,20 7 44 43 9")
    write_file("orders", "44\r\n\r\n  43 \r\n9")
    expect run_command("6,9,20 --file orders 7") == expected
    expect run_command("6,9,20 7 -f -", input: "44\n43\n9\n") == expected
    expect run_command("6,9,20 -f -", input: "") == run_command("6,9,20")
  })
}

test "a byte order mark is ignored, and a line may be longer than one read" with scenarios {
  with_tool(() => {
    write_file("orders", "\u{feff}44\n{"0".repeat(70_000)}43\n \t\n9")
    expect run_command("6,9,20 -f orders") == run_command("6,9,20 44 43 9")
  })
}

test "one bad order stops the run before anything is printed" with scenarios {
  bad = each("-3", "1.5", "1e6", "1,000", "ten")
  with_tool(() => {
    expect run_command("6,9 12 {bad}")
      == refusal("the order \"{bad}\" isn't a whole number, 0 or more")
  })
}

test "a missing file or a bad line is refused" with scenarios {
  with_tool(() => {
    expect run_command("6,9 -f orders") == refusal("\"orders\": no such file or folder")
    expect run_command("6,9 -f -", input: "12\n\n1 000\n")
      == refusal("the order on line 3 isn't a whole number, 0 or more")
    expect run_command("6,9,20 44 --file -", input: "12\n\n1,000\n18\n")
      == refusal("the order on line 3 isn't a whole number, 0 or more")
    write_file("orders", [0x31, 0xff])
    expect run_command("6,9 -f orders")
      == refusal("the order on line 1 isn't a whole number, 0 or more")
  })
}

test "a second file is refused, so that the first one's orders aren't dropped" with scenarios {
  with_tool(() => {
    write_file("monday", "12\n")
    write_file("tuesday", "15\n")
    expect run_command("6,9 -f monday --file tuesday")
      == refusal("--file was given twice (see --help)")
    expect run_command("6,9,20 --file monday --file tuesday")
      == refusal("--file was given twice (see --help)")
  })
}

// Reading --stock and --carry

test "bad stock is refused" with scenarios {
  list = each("6=4,12=3", "6=4,9=3,6=4", "", "6", "6=-1", "6=1000000001", "-6=1")
  with_tool(() => {
    expect run_command("6,9,20 44 --stock={list}") == refusal(
      "the stock has to be a list such as 6=4,20=2, of sizes that are on sale, each at most once,"
        + " and counts from 0 to 1000000000"
    )
  })
}

test "a second stock list is refused" with scenarios {
  with_tool(() => {
    expect run_command("6,9,20 44 --stock 6=4 --stock 9=3")
      == refusal("--stock was given twice (see --help)")
  })
}

test "--carry is refused without --stock, with a value or a second time" with scenarios {
  with_tool(() => {
    expect run_command("6,9,20 44 --carry")
      == refusal("--carry needs --stock, as it lists what's left of the stock")
    expect run_command("6,9,20 --stock 6=4 --carry=yes")
      == refusal("--carry doesn't take a value (see --help)")
    expect run_command("6,9,20 --stock 6=4 --carry --carry")
      == refusal("--carry was given twice (see --help)")
    expect run_command("6,9,20 44 --stock 6=4 --carry --carry")
      == refusal("--carry was given twice (see --help)")
  })
}

test "of several faults, the sizes' is reported, then the stock's, --carry's and the orders'"
    with scenarios {
  with_tool(() => {
    expect run_command("6,0 ten --stock 6 --carry --carry").stderr.starts_with("packs: the sizes ")
    expect run_command("6,9 ten --stock 6 --carry --carry").stderr.starts_with("packs: the stock ")
    expect run_command("6,9 ten --carry --carry").stderr.starts_with("packs: --carry was given ")
    expect run_command("6,9 ten --carry").stderr.starts_with("packs: --carry needs ")
  })
}

// Writing the report

test "a reader that goes away ends the tool with 141" with scenarios {
  with_tool(() => {
    process = start_command("6,9,20")
    process.close_output()
    expect process.wait_for_exit(1m) == 141
  })
}
