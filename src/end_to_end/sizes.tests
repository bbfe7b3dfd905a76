// How small the queues are, and how long the schedule's lines, with and without a batch.
import random
import server/scenarios { CommandResult, run_command }
import ../main { with_tool }
import ../model
import ../samples { bypasses, tree }
import ./checks { check_together, check_with_model }

test "with one route between any two stages, no queue could be smaller" (seed: u64) with scenarios {
  var rng = random.new(seed)
  runs = List.filled_by(6, _ => 1 + rng.below(7))
  edges = tree(edit rng, runs)
  with_tool(() => {
    printed = model.read_output(check_with_model(edges, 6, 7).stdout, 6)
    for index, size in printed.sizes {
      var sizes = List.filled(edges.size, Int.max_value())
      sizes[index] = size - 1
      expect not model.can_finish(edges, printed.runs, sizes)
    }
  })
}

test "with one route between any two stages, a batch gets the least sizes" (seed: u64)
    with scenarios {
  var rng = random.new(seed)
  runs = List.filled_by(6, _ => 1 + rng.below(7))
  edges = tree(edit rng, runs)
  stage = rng.below(6)
  with_tool(() => {
    printed = model.read_output(check_together(edges, 6, stage).stdout, 6)
    batched = model.with_batch(edges, stage, printed.runs[stage])
    var fewer_runs = copy printed.runs
    fewer_runs[stage] = 1
    for index, size in printed.sizes {
      var sizes = List.filled(edges.size, Int.max_value())
      sizes[index] = size - 1
      expect not model.can_finish(batched, fewer_runs, sizes)
    }
  })
}

test "a queue is only as large as it has to be, though that takes more steps" with scenarios {
  input = "lidar 1 -> 2 mapper\nlidar 6 -> 1 deskew start 5\n"
    + "deskew 1 -> 12 mapper\ndeskew 1 -> 12 mapper start 7\n"

  with_tool(() => {
    expect run_command("", input: input) == CommandResult {
      stdout: """
        Stage   Runs
        lidar      2
        mapper     1
        deskew    12

        Schedule
          deskew x5
          lidar
          deskew x6
          lidar
          deskew
          mapper

        Queue             Line  Start  Size
        lidar -> mapper      1      0     2
        lidar -> deskew      2      5     6
        deskew -> mapper     3      0    12
        deskew -> mapper     4      7    19

        """,
    }
  })
}

test "a queue that a batch's bypass doesn't need stays small" with scenarios {
  input = "left 1 -> 1 detect\nright 2 -> 2 log\nimu 180 -> 3 log\nleft 1 -> 1 log\n"
    + "right 1 -> 1 detect\nimu 60 -> 1 detect start 61\n"

  with_tool(() => {
    outcome = run_command("--together detect", input: input)
    expect outcome.exit_code == 0 and outcome.stdout.contains("\n  detect x60\n")
    expect outcome.stdout.ends_with("""
      Queue            Line  Start  Size
      left -> detect      1      0    60
      right -> log        2      0     2
      imu -> log          3      0   180
      left -> log         4      0     1
      right -> detect     5      0    60
      imu -> detect       6     61   121

      """)
  })
}

test "stages take turns beside a batch, to keep a bypass small" with scenarios {
  input = "left 1 -> 1 detect\nright 2 -> 2 log\nimu 9 -> 3 log\nleft 1 -> 1 log\n"
    + "right 1 -> 1 detect\nimu 3 -> 1 detect start 4\n"

  with_tool(() => {
    expect run_command("--together detect", input: input) == CommandResult {
      stdout: """
        Stage   Runs
        left       3
        detect     3
        right      3
        log        3
        imu        1

        Schedule
          left
          right
          imu
          log
          left
          right
          log
          left
          right
          detect x3
          log

        Queue            Line  Start  Size
        left -> detect      1      0     3
        right -> log        2      0     2
        imu -> log          3      0     9
        left -> log         4      0     1
        right -> detect     5      0     3
        imu -> detect       6      4     7

        """,
    }
  })
}

test "a schedule isn't drawn out where the sizes let its lines run on" with scenarios {
  input = "cam 1 -> 1 blend\ncam 1 -> 8294400 stats\nstats 8294400 -> 1 blend start 4147200\n"
  with_tool(() => {
    expect run_command("", input: input) == CommandResult {
      stdout: """
        Stage     Runs
        cam    8294400
        blend  8294400
        stats        1

        Schedule
          cam x4147200
          blend x4147200
          cam x4147200
          stats
          blend x4147200

        Queue           Line    Start     Size
        cam -> blend       1        0  4147200
        cam -> stats       2        0  8294400
        stats -> blend     3  4147200  8294400

        """,
    }
  })
}

test "where routes bypass one another, the plan wastes nothing" (seed: u64) with scenarios {
  var rng = random.new(seed)
  (edges, runs) = bypasses(edit rng)
  with_tool(() => {
    printed = model.read_output(run_command("", input: model.input_for(edges)).stdout, runs.size)
    model.expect_good_plan(edges, printed)
    _ = check_together(edges, runs.size, edges[rng.below(edges.size)].to)
  })
}
