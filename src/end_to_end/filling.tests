// What --fill prints. The numbers that it chooses are tested in open_starts.tests.
import server/scenarios { CommandResult, read_file, run_command, write_file }
import ../main { mapping, shuttle, with_tool }

test "--fill changes only the open starts' words, and writes no file" with scenarios {
  mark = each("", "\u{feff}")
  input = "{mark}# try start auto here\r\nodometry 1 -> 4 mapper\r\n"
    + "mapper   4 -> 1 odometry\tstart  auto  # was start 0..9\r\n\r\n"
    + "mapper   1 -> 2 auto start auto#spare\nauto     8 -> 1 odometry start 2..100"

  with_tool(() => {
    write_file("p.txt", input)
    expect run_command("--fill p.txt") == CommandResult {
      stdout: "{mark}# try start auto here\r\nodometry 1 -> 4 mapper\r\n"
        + "mapper   4 -> 1 odometry\tstart  4  # was start 0..9\r\n\r\n"
        + "mapper   1 -> 2 auto start 0#spare\nauto     8 -> 1 odometry start 8",
    }

    expect read_file("p.txt") == input
  })
}

test "--fill leaves input with no open start as it is" with scenarios {
  input = each(shuttle, "\u{feff}a 01 -> 1 a start 007", "a {1 << 60} -> {(1 << 60) + 1} b\n\n")
  with_tool(() => {
    expect run_command("--fill", input: input) == CommandResult { stdout: input }
  })
}

test "--fill reports each fault just as the command does without it" with scenarios {
  (input, code) = each(
    ("a 1 -> 1 a start auto\na 1 -> 1 b start ..8", 2),
    ("a 1 -> 2 a start auto", 3),
    ("a 2 -> 2 a start 0..1", 4),
    ("a {1 << 62} -> 1 b start auto\nb 2 -> 1 c", 5),
  )

  with_tool(() => {
    outcome = run_command("--fill", input: input)
    expect outcome.exit_code == code and outcome.stdout == ""
    expect outcome == run_command("", input: input)
  })
}

test "--fill may be given twice" with scenarios {
  with_tool(() => {
    expect run_command("--fill --fill mapping.txt") == CommandResult { stdout: mapping }

    input = "detect 1 -> 1 track\ntrack 1 -> 3 fusion\ntrack 1 -> 1 detect start"
    expect run_command("--fill --together detect --fill", input: "{input} auto\n")
      == CommandResult { stdout: "{input} 1\n" }
  })
}
