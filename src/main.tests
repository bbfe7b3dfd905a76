// These tests run the real main on a simulated machine. They cover its input, its help and its
// usual answer. Each other topic has a file in end_to_end/.
import random
import server/scenarios { CommandResult, run_command }
import ./model { Edge }
import ./samples { matching_edge, tangle }
import ./end_to_end/checks { blamed, check_with_model }

pub const mapping: Str = embed "../examples/mapping.txt"
pub const shuttle: Str = embed "../examples/shuttle.txt"

pub fn with_tool(scene: fn()) {
  scenarios.run(main, autostart: false, files: [("mapping.txt", mapping)], scene)
}

test "reads a file or standard input, with or without a byte-order mark" with scenarios {
  with_tool(() => {
    from_file = run_command("mapping.txt")
    expect from_file.exit_code == 0
      and from_file.stdout.starts_with("Stage   Runs\nlidar      4\nmapper     1\n")
    expect run_command("", input: mapping) == from_file
    expect run_command("-", input: mapping) == from_file
    expect run_command("", input: "\u{feff}{mapping}") == from_file
  })
}

test "prints the runs, the schedule and the sizes" with scenarios {
  with_tool(() => {
    expect run_command("mapping.txt") == CommandResult {
      stdout: """
        Stage   Runs
        lidar      4
        mapper     1

        Schedule
          lidar x4
          mapper

        Queue            Line  Start  Size
        lidar -> mapper     1      0     4
        mapper -> lidar     2      4     4

        """,
    }
  })
}

test "the shuttle's pipeline gets its fewest runs and least sizes" with scenarios {
  with_tool(() => {
    outcome = run_command("", input: shuttle)
    expect outcome.exit_code == 0 and outcome.stderr == ""
    expect outcome.stdout.starts_with("""
      Stage     Runs
      lidar        4
      odometry     4
      imu         40
      mapper       1
      camera       6
      planner      2

      """)

    expect outcome.stdout.ends_with("""
      Queue               Line  Start  Size
      lidar -> odometry      2      0     1
      imu -> odometry        3      0    10
      odometry -> mapper     4      0     4
      mapper -> odometry     5      4     4
      camera -> planner      6      0     3
      mapper -> planner      7      0     2

      """)
  })
}

test "lines may be blank or end in CR LF, and a stage may feed itself" with scenarios {
  input = "\u{feff}lidar 1 -> 4 mapper\r\n\r\nmapper 2 -> 2 mapper start 3\r\n"
  with_tool(() => {
    expect run_command("-", input: input) == CommandResult {
      stdout: """
        Stage   Runs
        lidar      4
        mapper     1

        Schedule
          lidar x4
          mapper

        Queue             Line  Start  Size
        lidar -> mapper      1      0     4
        mapper -> mapper     3      3     3

        """,
    }
  })
}

test "separate parts share one schedule" with scenarios {
  input = "imu 1 -> 2 pose\ncam 3 -> 1 crop\n"
  with_tool(() => {
    expect run_command("", input: input) == CommandResult {
      stdout: """
        Stage  Runs
        imu       2
        pose      1
        cam       1
        crop      3

        Schedule
          imu x2
          pose
          cam
          crop x3

        Queue        Line  Start  Size
        imu -> pose     1      0     2
        cam -> crop     2      0     3

        """,
    }
  })
}

test "input that can't be read exits with 2" with scenarios {
  with_tool(() => {
    expect run_command("gone.txt")
      == CommandResult { exit_code: 2, stderr: "balance: \"gone.txt\": no such file or folder\n" }
    expect run_command("", input: "")
      == CommandResult { exit_code: 2, stderr: "balance: the pipeline has no queues\n" }
    expect run_command("", input: "\na 0 -> 1 b") == CommandResult {
      exit_code: 2,
      stderr: "balance: line 2: a rate is a whole number from 1 to 2^63 - 1\n",
    }

    expect run_command("one two").exit_code == 2
  })
}

test "a stalled pipeline whose lines end in CR alone gets no schedule" with scenarios {
  with_tool(() => {
    input = "lidar 1 -> 4 mapper # scans\rmapper 4 -> 1 lidar start 3" + each("\r", "\n")
    expect run_command("", input: input) == CommandResult {
      exit_code: 2,
      stderr: "balance: line 1: a line has to end with LF or CR LF, and this has another line break\n",
    }
  })
}

test "matches the model on any rates" (seed: u64) with scenarios {
  var rng = random.new(seed)
  edges = List.filled_by(1 + rng.below(4), _ => Edge {
    from: rng.below(3),
    makes: 1 + rng.below(3),
    to: rng.below(3),
    takes: 1 + rng.below(3),
    start: rng.below(6),
  })

  with_tool(() => { _ = check_with_model(edges, 3, 9) })
}

test "matches the model on rates that match" (seed: u64) with scenarios {
  var rng = random.new(seed)
  runs = List.filled_by(5, _ => 1 + rng.below(6))
  var edges = List<Edge>()
  for _ in 0..=rng.below(9) {
    from = rng.below(5)
    to = rng.below(5)
    edges.push(matching_edge(edit rng, runs, from, to))
  }

  with_tool(() => { _ = check_with_model(edges, 5, 6) })
}

test "a tangle of 20 stages gets its whole schedule, if it has one" (seed: u64) with scenarios {
  var rng = random.new(seed)
  runs = List.filled_by(20, _ => 1 + rng.below(12))
  edges = tangle(edit rng, runs)
  with_tool(() => {
    outcome = run_command("", input: model.input_for(edges))
    if model.can_finish(edges, runs) {
      expect outcome.exit_code == 0 and outcome.stderr == ""
      printed = model.read_output(outcome.stdout, runs.size)
      model.expect_good_plan(edges, printed)
    } else {
      expect outcome.exit_code == 4 and outcome.stdout == ""
      expect not model.can_finish(blamed(edges, outcome.stderr), runs)
      model.expect_true_stall(edges, outcome.stderr)
    }
  })
}

test "the help explains open starts, --fill and --together" with scenarios {
  topic = each(
    "start 2..8",
    "start 2.. ",
    "start auto",
    "Chosen starts",
    "--fill",
    "--together STAGE",
    "in a row, as one line",
  )

  with_tool(() => {
    outcome = run_command("--help")
    expect outcome.exit_code == 0 and outcome.stdout.contains(topic)
  })
}
