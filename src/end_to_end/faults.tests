// Mismatched rates, runs that are too many, and stalled loops.
import random
import server/scenarios { CommandResult, run_command }
import ../main { with_tool }
import ../model
import ../samples { long_loop, matching_edge, one_loop, opened, tangle }
import ./checks { blamed }

test "mismatched rates exit with 3, and show both routes" with scenarios {
  with_tool(() => {
    input = "camera 1 -> 1 detector\ncamera 1 -> 3 tracker\ndetector 2 -> 4 tracker start 1"
    expect run_command("", input: input) == CommandResult {
      exit_code: 3,
      stderr: """
        balance: mismatched rates between detector and tracker
        This queue needs 2 runs of detector for every 1 of tracker:
          line 3: detector 2 -> 4 tracker start 1
        But these together need 3 runs of detector for every 1 of tracker:
          line 1: camera 1 -> 1 detector
          line 2: camera 1 -> 3 tracker

        """,
    }

    expect run_command("", input: "a 2 -> 1 b\na 3 -> 1 b").stderr
      .contains("But this one needs 1 run of a for every 2 of b:\n  line 1: a 2 -> 1 b\n")

    expect run_command("", input: "filter 2 -> 1 filter start 1") == CommandResult {
      exit_code: 3,
      stderr: """
        balance: mismatched rates: filter doesn't take from its own queue as many items as it adds
          line 1: filter 2 -> 1 filter start 1

        """,
    }
  })
}

test "a stage's own queue may be the only mismatch" with scenarios {
  with_tool(() => {
    outcome = run_command("", input: "cam 1 -> 1 filter\nfilter 2 -> 1 filter start 1\n")
    expect outcome.exit_code == 3 and outcome.stdout == ""
    expect outcome.stderr.contains(
      "filter doesn't take from its own queue as many items as it adds"
    )
  })
}

test "two routes with one wrong rate are reported with their true paces" (seed: u64)
    with scenarios {
  var rng = random.new(seed)
  runs = List.filled_by(2 + rng.below(5), _ => 1 + rng.below(6))
  var edges = one_loop(edit rng, runs)
  for edit edge in edges {
    if rng.below(2) == 0 { edge = matching_edge(edit rng, runs, edge.to, edge.from) }
  }

  edges[0].makes += 1
  for edit edge in edges {
    if rng.below(3) == 0 { edge = opened(edit rng, edge) }
  }

  rng.shuffle(edit edges)
  with_tool(() => {
    outcome = run_command("", input: model.input_for(edges))
    expect outcome.exit_code == 3 and outcome.stdout == ""
    model.expect_true_mismatch(edges, outcome.stderr)
  })
}

test "runs that can't be counted exit with 5, even beside a stall" with scenarios {
  input = each("a {1 << 62} -> 1 b\nb 2 -> 1 c", "x 1 -> 1 x\na {1 << 62} -> 1 b\nb 2 -> 1 c\n")
  with_tool(() => {
    expect run_command("", input: input) == CommandResult {
      exit_code: 5,
      stderr: "balance: the rates match, but a stage would run 2^63 times or more in one schedule\n",
    }
  })
}

test "a stalled loop exits with 4, and shows what each stage is waiting for" with scenarios {
  with_tool(() => {
    expect run_command("", input: "lidar 1 -> 4 mapper\nmapper 4 -> 1 lidar start 3")
      == CommandResult {
        exit_code: 4,
        stderr: """
          balance: stalled loop: lidar -> mapper -> lidar
          The rates match, but these queues start with too few items to keep it going:
            line 1: lidar 1 -> 4 mapper
              mapper never runs: it needs 4, and the queue holds 3
            line 2: mapper 4 -> 1 lidar start 3
              lidar can't get past run 3: it needs 1, and the queue holds 0
          Write "start auto" on one of these lines to have the number worked out.

          """,
      }
  })
}

test "a stall that a few runs reach is reported, beside any loop" (seed: u64) with scenarios {
  var rng = random.new(seed)
  runs = List.filled_by(8, _ => 1 + rng.below(12))
  var edges = tangle(edit rng, runs)
  while model.can_finish(edges, runs) { edges = tangle(edit rng, runs) }

  edges.append(long_loop(edit rng, runs))
  rng.shuffle(edit edges)
  with_tool(() => {
    outcome = run_command("", input: model.input_for(edges))
    expect outcome.exit_code == 4 and outcome.stdout == ""
    expect not model.can_finish(blamed(edges, outcome.stderr), runs)
    model.expect_true_stall(edges, outcome.stderr)
  })
}

test "a stall after a billion turns of a small loop is reported at once" with scenarios {
  input =
    "a 1 -> 1 b\nb 1 -> 1 a start 1\na 1 -> 1000000000 c\nc 1000000000 -> 1 a start 999999999\n"
  with_tool(() => {
    expect run_command("", input: input) == CommandResult {
      exit_code: 4,
      stderr: """
        balance: stalled loop: a -> c -> a
        The rates match, but these queues start with too few items to keep it going:
          line 3: a 1 -> 1000000000 c
            c never runs: it needs 1000000000, and the queue holds 999999999
          line 4: c 1000000000 -> 1 a start 999999999
            a can't get past run 999999999: it needs 1, and the queue holds 0
        Write "start auto" on one of these lines to have the number worked out.

        """,
    }
  })
}

test "of two loops that stall, the one that stalls far sooner is reported" with scenarios {
  input = """
    cam 1 -> 1 cam2
    cam2 1 -> 1 cam start 1
    cam 1 -> 1000000000001 cam3
    cam3 1000000000001 -> 1 cam start 1000000000000
    imu 1 -> 1 imu2
    imu2 1 -> 1 imu start 1
    imu 1 -> 1001 imu3
    imu3 1001 -> 1 imu start 1000

    """

  with_tool(() => {
    outcome = run_command("", input: input)
    expect outcome.exit_code == 4 and outcome.stdout == ""
    expect outcome.stderr.starts_with("balance: stalled loop: imu -> imu3 -> imu\n")
  })
}
