// These tests run the real main on a simulated machine.
import server/scenarios { CommandResult, run_command, start_command }

fn with_tool(scene: fn()) { scenarios.run(main, autostart: false, scene) }

fn refusal(message: Str) -> CommandResult {
  CommandResult { exit_code: 2, stderr: "packs: {message}\n" }
}

test "the report begins with the sizes as they were understood" with scenarios {
  with_tool(() => {
    expect run_command("20,6,9,6").stdout.starts_with("Pack sizes: 6, 9, 20\n")
  })
}

test "bad sizes are refused" with scenarios {
  with_tool(() => {
    expect run_command("6,0") == refusal(
      "the sizes have to be whole numbers from 1 to 2147483647, with commas between them"
    )
    expect run_command("").exit_code == 2
  })
}

test "a reader that goes away ends the tool with 141" with scenarios {
  with_tool(() => {
    process = start_command("6,9,20")
    process.close_output()
    expect process.wait_for_exit(1m) == 141
  })
}
