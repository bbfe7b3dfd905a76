// These tests run the real main on a simulated machine.
import server/scenarios { CommandResult, run_command }

const mapping = "lidar 1 -> 4 mapper\nmapper 4 -> 1 lidar start 4\n"

fn with_tool(scene: fn()) {
  scenarios.run(main, autostart: false, files: [("mapping.txt", mapping)], scene)
}

test "reads a file or standard input, with or without a byte-order mark" with scenarios {
  with_tool(() => {
    from_file = run_command("mapping.txt")
    expect from_file.exit_code == 0 and from_file.stdout.contains("2 stages")
    expect run_command("", input: mapping) == from_file
    expect run_command("-", input: mapping) == from_file
    expect run_command("", input: "\u{feff}{mapping}") == from_file
  })
}

test "input that can't be read exits with 2" with scenarios {
  with_tool(() => {
    expect run_command("gone.txt")
      == CommandResult { exit_code: 2, stderr: "balance: \"gone.txt\": no such file or folder\n" }
    expect run_command("", input: "")
      == CommandResult { exit_code: 2, stderr: "balance: the pipeline has no queues\n" }
    expect run_command("", input: "\na 0 -> 1 b") == CommandResult {
      exit_code: 2,
      stderr: "balance: line 2: a rate is a whole number from 1 to 2^63 - 1\n",
    }

    expect run_command("one two").exit_code == 2
  })
}
