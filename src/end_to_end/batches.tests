// --together, and the warning where a loop rules its batch out.
import random
import server/scenarios { CommandResult, run_command, write_file }
import ../main { with_tool }
import ../model
import ../samples { matching_edge, one_loop, opened, tangle }
import ./checks { check_together }

test "--together puts all of a stage's runs on one line" with scenarios {
  with_tool(() => {
    input = "camera 1 -> 1 detect\ndetect 1 -> 3 fusion\n"
    expect run_command("--together detect", input: input) == CommandResult {
      stdout: """
        Stage   Runs
        camera     3
        detect     3
        fusion     1

        Schedule
          camera x3
          detect x3
          fusion

        Queue             Line  Start  Size
        camera -> detect     1      0     3
        detect -> fusion     2      0     3

        """,
    }
  })
}

test "--together may follow the file, and the queues beside its stage grow" with scenarios {
  with_tool(() => {
    write_file("p.txt", "camera 2 -> 1 detect\ndetect 3 -> 2 track\ntrack 1 -> 6 planner\n")
    expect run_command("p.txt --together detect") == CommandResult {
      stdout: """
        Stage    Runs
        camera      2
        detect      4
        track       6
        planner     1

        Schedule
          camera x2
          detect x4
          track x6
          planner

        Queue             Line  Start  Size
        camera -> detect     1      0     4
        detect -> track      2      0    12
        track -> planner     3      0     6

        """,
    }
  })
}

test "a stage on a loop is batched with the start that was chosen" with scenarios {
  with_tool(() => {
    input = "lidar 1 -> 1 deskew\ndeskew 1 -> 4 mapper\nmapper 4 -> 1 lidar start auto\n"
    expect run_command("--together deskew", input: input) == CommandResult {
      stdout: """
        Stage   Runs
        lidar      4
        deskew     4
        mapper     1

        Schedule
          lidar x4
          deskew x4
          mapper

        Queue             Line  Start  Size
        lidar -> deskew      1      0     4
        deskew -> mapper     2      0     4
        mapper -> lidar      3      4     4

        Chosen starts
          line 3: mapper 4 -> 1 lidar start 4

        """,
    }
  })
}

test "a batch of a trillion is answered at once, with a size past 2^63" with scenarios {
  with_tool(() => {
    input = "a 1000000000 -> 1000000000 b\nb 1 -> 1000000000000 c\n"
    expect run_command("--together b", input: input) == CommandResult {
      stdout: """
        Stage           Runs
        a      1000000000000
        b      1000000000000
        c                  1

        Schedule
          a x1000000000000
          b x1000000000000
          c

        Queue   Line  Start                    Size
        a -> b     1      0  1000000000000000000000
        b -> c     2      0           1000000000000

        """,
    }
  })
}

test "a stage of a tangle is batched if the model can batch it" (seed: u64) with scenarios {
  var rng = random.new(seed)
  runs = List.filled_by(2 + rng.below(19), _ => 1 + rng.below(12))
  var edges = tangle(edit rng, runs)
  while not model.can_finish(edges, runs) { edges = tangle(edit rng, runs) }

  stage = edges[rng.below(edges.size)].to
  with_tool(() => { _ = check_together(edges, runs.size, stage) })
}

test "--together never changes a chosen start" (seed: u64) with scenarios {
  var rng = random.new(seed)
  runs = List.filled_by(2 + rng.below(3), _ => 1 + rng.below(4))
  var edges = one_loop(edit rng, runs)
  for edit edge in edges {
    if edge.from == 0 or rng.below(2) == 0 { edge = opened(edit rng, edge) }
  }

  stage = rng.below(runs.size)
  with_tool(() => {
    outcome = run_command("--together s{stage}", input: model.input_for(edges))
    chosen = model.first_choice(edges, runs) else {
      expect outcome.exit_code == 4 and outcome == run_command("", input: model.input_for(edges))
      return
    }

    plain = check_together(chosen, runs.size, stage)
    expect outcome.exit_code == 0 and outcome.stderr.is_empty() == plain.stderr.is_empty()
    expect outcome.stdout == plain.stdout + model.chosen_section(edges, chosen)
  })
}

test "with --fill, the name is checked and nothing else changes" with scenarios {
  with_tool(() => {
    chain = "lidar 1 -> 1 deskew\ndeskew 1 -> 4 mapper\n"
    input = "{chain}mapper 4 -> 1 lidar start auto  # steers\n"
    expect run_command("--fill --together deskew", input: input)
      == CommandResult { stdout: "{chain}mapper 4 -> 1 lidar start 4  # steers\n" }
    expect run_command("--fill --together Deskew", input: input).exit_code == 2

    no_batch = "{chain}deskew 1 -> 1 lidar start 1\n"
    expect run_command("--fill --together deskew", input: no_batch)
      == CommandResult { stdout: no_batch }
  })
}

test "an unknown name is refused before any fault but a mistake in the input" with scenarios {
  (input, code) = each(
    ("lidar 1 -> 4 mapper\nmapper 0 -> 1 lidar", 2),
    ("lidar 1 -> 4 mapper\nmapper 3 -> 1 lidar start 4\n", 3),
    ("lidar 1 -> 4 mapper\nmapper 4 -> 1 lidar start 3", 4),
    ("lidar {1 << 62} -> 1 mapper\nmapper 2 -> 1 planner", 5),
  )

  with_tool(() => {
    usual = run_command("", input: input)
    expect usual.exit_code == code and run_command("--together lidar", input: input) == usual

    refusal = CommandResult {
      exit_code: 2,
      stderr: "balance: --together: the pipeline has no stage named \"Mapper\"\n",
    }

    expect run_command("--together Mapper", input: input) == if code == 2 { usual } else { refusal }
  })
}

test "--together is refused if it's given twice, or with no name" with scenarios {
  arguments = each(
    "--together camera --together detect",
    "--together detect --together detect",
    "--together",
    "--together --fill",
    "--together=",
  )

  with_tool(() => {
    outcome = run_command(arguments, input: "camera 1 -> 1 detect\ndetect 1 -> 3 fusion\n")
    expect outcome.exit_code == 2 and outcome.stdout == "" and outcome.stderr.contains("--together")
  })
}

const raise_advice = "--together never raises an open start. To get more items, raise its LOW.\n"

test "a loop with too few items for the batch gets its usual schedule, and a warning"
    with scenarios {
  (start, hint) = each(("1", ""), ("auto", raise_advice))
  chain = "detect 1 -> 1 track\ntrack 1 -> 3 fusion\n"
  with_tool(() => {
    input = "{chain}track 1 -> 1 detect start {start}\n"
    expect run_command("--together detect", input: input) == CommandResult {
      stdout: run_command("", input: input).stdout,
      stderr: """
        balance: warning: detect can't make all its runs in a row, so this is the usual schedule
        Its loop starts with too few items for one batch:
          line 3: track 1 -> 1 detect start {start}
            the batch needs 3, and the queue can gather 1 before detect runs
        {hint}
        """,
    }

    raised = run_command("--together detect", input: "{chain}track 1 -> 1 detect start 3..\n")
    expect raised.stderr == "" and raised.stdout.contains("\n  detect x3\n")
  })
}

test "the batch's warning only says to raise a LOW where that can help" with scenarios {
  (to_fusion, back, helps) = each(
    ("auto", "1", false),
    ("100..", "1", false),
    ("0", "auto", true),
    ("0", "0..2", false),
    ("0", "0..3", true),
  )

  input = "detect 1 -> 1 track\ntrack 1 -> 3 fusion start {to_fusion}\n"
    + "track 1 -> 1 detect start {back}\n"

  with_tool(() => {
    outcome = run_command("--together detect", input: input)
    expect outcome.exit_code == 0 and outcome.stdout == run_command("", input: input).stdout
    expect outcome.stderr.ends_with(
      "the batch needs 3, and the queue can gather 1 before detect runs\n"
        + if helps { raise_advice } else { "" }
    )
  })
}

test "the advice to raise a LOW comes just when some numbers allow the batch" (seed: u64)
    with scenarios {
  var rng = random.new(seed)
  on_loop = 2 + rng.below(2)
  runs = List.filled_by(on_loop, _ => 2 + rng.below(3)) + [1]
  var edges = one_loop(edit rng, runs[..on_loop])

  // One queue leaves the loop, and another may close a second one.
  edges.push(matching_edge(edit rng, runs, 0, on_loop))
  edges.push(matching_edge(edit rng, runs, rng.below(runs.size), rng.below(on_loop)))
  for _ in 0..2 {
    index = rng.below(edges.size)
    edges[index] = opened(edit rng, edges[index])
  }

  chosen = model.first_choice(edges, runs) else return
  with_tool(() => {
    for stage in 0..on_loop {
      outcome = run_command("--together s{stage}", input: model.input_for(edges))
      is_warned = model.short_of_batch(chosen, runs, stage) is not none
      expect outcome.exit_code == 0 and outcome.stderr.is_empty() != is_warned
      expect outcome.stderr.ends_with(raise_advice)
        == (is_warned and model.some_choice_batches(edges, runs, stage))
    }
  })
}
