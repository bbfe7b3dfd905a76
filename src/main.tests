// These tests run the real main on a simulated machine.
import random
import server/scenarios { CommandResult, read_file, run_command, write_file }
import ./model { Edge }
import ./samples { bypasses, matching_edge, tangle, tree }
import ./end_to_end/checks { blamed, check_together, check_with_model }

const mapping: Str = embed "../examples/mapping.txt"
const shuttle: Str = embed "../examples/shuttle.txt"

pub fn with_tool(scene: fn()) {
  scenarios.run(main, autostart: false, files: [("mapping.txt", mapping)], scene)
}

test "reads a file or standard input, with or without a byte-order mark" with scenarios {
  with_tool(() => {
    from_file = run_command("mapping.txt")
    expect from_file.exit_code == 0
      and from_file.stdout.starts_with("Stage   Runs\nlidar      4\nmapper     1\n")
    expect run_command("", input: mapping) == from_file
    expect run_command("-", input: mapping) == from_file
    expect run_command("", input: "\u{feff}{mapping}") == from_file
  })
}

test "prints the runs, the schedule and the sizes" with scenarios {
  with_tool(() => {
    expect run_command("mapping.txt") == CommandResult {
      stdout: """
        Stage   Runs
        lidar      4
        mapper     1

        Schedule
          lidar x4
          mapper

        Queue            Line  Start  Size
        lidar -> mapper     1      0     4
        mapper -> lidar     2      4     4

        """,
    }
  })
}

test "the shuttle's pipeline gets its fewest runs and least sizes" with scenarios {
  with_tool(() => {
    outcome = run_command("", input: shuttle)
    expect outcome.exit_code == 0 and outcome.stderr == ""
    expect outcome.stdout.starts_with("""
      Stage     Runs
      lidar        4
      odometry     4
      imu         40
      mapper       1
      camera       6
      planner      2

      """)

    expect outcome.stdout.ends_with("""
      Queue               Line  Start  Size
      lidar -> odometry      2      0     1
      imu -> odometry        3      0    10
      odometry -> mapper     4      0     4
      mapper -> odometry     5      4     4
      camera -> planner      6      0     3
      mapper -> planner      7      0     2

      """)
  })
}

test "input that can't be read exits with 2" with scenarios {
  with_tool(() => {
    expect run_command("gone.txt")
      == CommandResult { exit_code: 2, stderr: "balance: \"gone.txt\": no such file or folder\n" }
    expect run_command("", input: "")
      == CommandResult { exit_code: 2, stderr: "balance: the pipeline has no queues\n" }
    expect run_command("", input: "\na 0 -> 1 b") == CommandResult {
      exit_code: 2,
      stderr: "balance: line 2: a rate is a whole number from 1 to 2^63 - 1\n",
    }

    expect run_command("one two").exit_code == 2
  })
}

test "a stalled pipeline whose lines end in CR alone gets no schedule" with scenarios {
  with_tool(() => {
    input = "lidar 1 -> 4 mapper # scans\rmapper 4 -> 1 lidar start 3\r"
    expect run_command("", input: input) == CommandResult {
      exit_code: 2,
      stderr: "balance: line 1: a line has to end with LF or CR LF, and this has another line break\n",
    }
  })
}

test "matches the model on any rates" (seed: u64) with scenarios {
  var rng = random.new(seed)
  edges = List.filled_by(1 + rng.below(4), _ => Edge {
    from: rng.below(3),
    makes: 1 + rng.below(3),
    to: rng.below(3),
    takes: 1 + rng.below(3),
    start: rng.below(6),
  })

  with_tool(() => { _ = check_with_model(edges, 3, 9) })
}

test "matches the model on rates that match" (seed: u64) with scenarios {
  var rng = random.new(seed)
  runs = List.filled_by(5, _ => 1 + rng.below(6))
  var edges = List<Edge>()
  for _ in 0..=rng.below(9) {
    from = rng.below(5)
    to = rng.below(5)
    edges.push(matching_edge(edit rng, runs, from, to))
  }

  with_tool(() => { _ = check_with_model(edges, 5, 6) })
}

test "with one route between any two stages, no queue could be smaller" (seed: u64) with scenarios {
  var rng = random.new(seed)
  runs = List.filled_by(6, _ => 1 + rng.below(7))
  edges = tree(edit rng, runs)
  with_tool(() => {
    printed = model.read_output(check_with_model(edges, 6, 7).stdout, 6)
    for index, size in printed.sizes {
      var sizes = List.filled(edges.size, Int.max_value())
      sizes[index] = size - 1
      expect not model.can_finish(edges, printed.runs, sizes)
    }
  })
}

test "a tangle of 20 stages gets its whole schedule, if it has one" (seed: u64) with scenarios {
  var rng = random.new(seed)
  runs = List.filled_by(20, _ => 1 + rng.below(12))
  edges = tangle(edit rng, runs)
  with_tool(() => {
    outcome = run_command("", input: model.input_for(edges))
    if model.can_finish(edges, runs) {
      expect outcome.exit_code == 0 and outcome.stderr == ""
      printed = model.read_output(outcome.stdout, runs.size)
      model.expect_good_plan(edges, printed)
    } else {
      expect outcome.exit_code == 4 and outcome.stdout == ""
      expect not model.can_finish(blamed(edges, outcome.stderr), runs)
      model.expect_true_stall(edges, outcome.stderr)
    }
  })
}

test "--fill changes only the open starts' words, and writes no file" with scenarios {
  mark = each("", "\u{feff}")
  input = "{mark}# try start auto here\r\nodometry 1 -> 4 mapper\r\n"
    + "mapper   4 -> 1 odometry\tstart  auto  # was start 0..9\r\n\r\n"
    + "mapper   1 -> 2 auto start auto#spare\nauto     8 -> 1 odometry start 2..100"

  with_tool(() => {
    write_file("p.txt", input)
    expect run_command("--fill p.txt") == CommandResult {
      stdout: "{mark}# try start auto here\r\nodometry 1 -> 4 mapper\r\n"
        + "mapper   4 -> 1 odometry\tstart  4  # was start 0..9\r\n\r\n"
        + "mapper   1 -> 2 auto start 0#spare\nauto     8 -> 1 odometry start 8",
    }

    expect read_file("p.txt") == input
  })
}

test "--fill leaves input with no open start as it is" with scenarios {
  input = each(shuttle, "\u{feff}a 01 -> 1 a start 007", "a {1 << 60} -> {(1 << 60) + 1} b\n\n")
  with_tool(() => {
    expect run_command("--fill", input: input) == CommandResult { stdout: input }
  })
}

test "--fill reports each fault just as the command does without it" with scenarios {
  (input, code) = each(
    ("a 1 -> 1 a start auto\na 1 -> 1 b start ..8", 2),
    ("a 1 -> 2 a start auto", 3),
    ("a 2 -> 2 a start 0..1", 4),
    ("a {1 << 62} -> 1 b start auto\nb 2 -> 1 c", 5),
  )

  with_tool(() => {
    outcome = run_command("--fill", input: input)
    expect outcome.exit_code == code and outcome.stdout == ""
    expect outcome == run_command("", input: input)
  })
}

test "the help explains open starts, --fill and --together" with scenarios {
  topic = each(
    "start 2..8",
    "start 2.. ",
    "start auto",
    "Chosen starts",
    "--fill",
    "--together STAGE",
    "in a row, as one line",
  )

  with_tool(() => {
    outcome = run_command("--help")
    expect outcome.exit_code == 0 and outcome.stdout.contains(topic)
  })
}

test "--fill may still be given twice" with scenarios {
  with_tool(() => {
    expect run_command("--fill --fill mapping.txt") == CommandResult { stdout: mapping }
  })
}

test "with one route between any two stages, a batch gets the least sizes" (seed: u64)
    with scenarios {
  var rng = random.new(seed)
  runs = List.filled_by(6, _ => 1 + rng.below(7))
  edges = tree(edit rng, runs)
  stage = rng.below(6)
  with_tool(() => {
    printed = model.read_output(check_together(edges, 6, stage).stdout, 6)
    batched = model.with_batch(edges, stage, printed.runs[stage])
    var fewer_runs = copy printed.runs
    fewer_runs[stage] = 1
    for index, size in printed.sizes {
      var sizes = List.filled(edges.size, Int.max_value())
      sizes[index] = size - 1
      expect not model.can_finish(batched, fewer_runs, sizes)
    }
  })
}

test "a queue that a batch's bypass doesn't need stays small" with scenarios {
  input = "left 1 -> 1 detect\nright 2 -> 2 log\nimu 180 -> 3 log\nleft 1 -> 1 log\n"
    + "right 1 -> 1 detect\nimu 60 -> 1 detect start 61\n"

  with_tool(() => {
    outcome = run_command("--together detect", input: input)
    expect outcome.exit_code == 0 and outcome.stdout.contains("\n  detect x60\n")
    expect outcome.stdout.ends_with("""
      Queue            Line  Start  Size
      left -> detect      1      0    60
      right -> log        2      0     2
      imu -> log          3      0   180
      left -> log         4      0     1
      right -> detect     5      0    60
      imu -> detect       6     61   121

      """)
  })
}

test "a queue is only as large as it has to be, though that takes more steps" with scenarios {
  input = "lidar 1 -> 2 mapper\nlidar 6 -> 1 deskew start 5\n"
    + "deskew 1 -> 12 mapper\ndeskew 1 -> 12 mapper start 7\n"

  with_tool(() => {
    expect run_command("", input: input) == CommandResult {
      stdout: """
        Stage   Runs
        lidar      2
        mapper     1
        deskew    12

        Schedule
          deskew x5
          lidar
          deskew x6
          lidar
          deskew
          mapper

        Queue             Line  Start  Size
        lidar -> mapper      1      0     2
        lidar -> deskew      2      5     6
        deskew -> mapper     3      0    12
        deskew -> mapper     4      7    19

        """,
    }
  })
}

test "where routes bypass one another, the plan wastes nothing" (seed: u64) with scenarios {
  var rng = random.new(seed)
  (edges, runs) = bypasses(edit rng)
  with_tool(() => {
    printed = model.read_output(run_command("", input: model.input_for(edges)).stdout, runs.size)
    model.expect_good_plan(edges, printed)
    _ = check_together(edges, runs.size, edges[rng.below(edges.size)].to)
  })
}

test "a schedule isn't drawn out where the sizes let its lines run on" with scenarios {
  input = "cam 1 -> 1 blend\ncam 1 -> 8294400 stats\nstats 8294400 -> 1 blend start 4147200\n"
  with_tool(() => {
    expect run_command("", input: input) == CommandResult {
      stdout: """
        Stage     Runs
        cam    8294400
        blend  8294400
        stats        1

        Schedule
          cam x4147200
          blend x4147200
          cam x4147200
          stats
          blend x4147200

        Queue           Line    Start     Size
        cam -> blend       1        0  4147200
        cam -> stats       2        0  8294400
        stats -> blend     3  4147200  8294400

        """,
    }
  })
}
