// The numbers that open starts are given, the faults that they leave, and how soon they come.
import random
import server/scenarios { CommandResult, run_command }
import ../main { with_tool }
import ../model { Edge }
import ../samples { loops_at_paces, matching_edge, one_loop, opened, tangle }
import ./checks { check_with_model, with_numbers }

test "an open start gets the fewest items, and is listed after the sizes" with scenarios {
  with_tool(() => {
    expect run_command("", input: "lidar 1 -> 4 mapper\nmapper 4 -> 1 lidar start auto\n")
      == CommandResult {
        stdout: run_command("mapping.txt").stdout
          + "\nChosen starts\n  line 2: mapper 4 -> 1 lidar start 4\n",
      }
  })
}

test "earlier lines are spared first, and a queue on no loop gets its lowest" with scenarios {
  input = """
    cam 1 -> 2 a start auto
    a 2 -> 3 b start auto
    b 3 -> 2 a start 0..1
    b 2 -> 2 b start 1..
    b 1 -> 1 log start 2..5

    """

  with_tool(() => {
    expect run_command("", input: input) == CommandResult {
      stdout: """
        Stage  Runs
        cam       6
        a         3
        b         2
        log       2

        Schedule
          log x2
          b
          cam x2
          a
          cam x2
          a
          b
          cam x2
          a

        Queue     Line  Start  Size
        cam -> a     1      0     2
        a -> b       2      3     4
        b -> a       3      1     4
        b -> b       4      2     2
        b -> log     5      2     2

        Chosen starts
          line 1: cam 1 -> 2 a start 0
          line 2: a 2 -> 3 b start 3
          line 3: b 3 -> 2 a start 1
          line 4: b 2 -> 2 b start 2
          line 5: b 1 -> 1 log start 2

        """,
    }
  })
}

test "a range that runs backward exits with 2" with scenarios {
  with_tool(() => {
    expect run_command("", input: "lidar 1 -> 4 mapper\nmapper 4 -> 1 lidar start 5..3\n")
      == CommandResult {
        exit_code: 2,
        stderr: "balance: line 2: in `LOW..HIGH`, LOW can't be above HIGH\n",
      }
  })
}

test "open starts get the first numbers that work, if any do" (seed: u64) with scenarios {
  var rng = random.new(seed)
  runs = List.filled_by(2 + rng.below(3), _ => 1 + rng.below(4))
  var edges = one_loop(edit rng, runs)
  for _ in 0..rng.below(4) {
    (from, to) = (rng.below(runs.size), rng.below(runs.size))
    edges.push(matching_edge(edit rng, runs, from, to))
  }

  rng.shuffle(edit edges)
  for _ in 0..3 {
    index = rng.below(edges.size)
    edges[index] = opened(edit rng, edges[index])
  }

  with_tool(() => {
    outcome = run_command("", input: model.input_for(edges))
    filled = run_command("--fill", input: model.input_for(edges))
    chosen = model.first_choice(edges, runs) else {
      expect outcome.exit_code == 4 and outcome.stdout == "" and filled == outcome
      model.expect_true_stall(edges, outcome.stderr)
      return
    }

    expect filled == CommandResult { stdout: model.input_for(chosen) }
    plain = check_with_model(chosen, runs.size, 4)
    expect outcome == CommandResult { stdout: plain.stdout + model.chosen_section(edges, chosen) }
  })
}

// Whether the queue at `index` can have `start` items, while the open starts after it are highest.
fn could_start_with(edges: [Edge], chosen: [Edge], runs: [Int], index: Int, start: Int) -> Bool {
  // The model's sums are Ints, and a schedule takes no more from a queue than this.
  later = edges[index + 1..].map(e => Edge { ..e, start: min(e.start, e.takes * runs[e.to]) })
  model.can_finish(chosen[..index] + [Edge { ..edges[index], start }] + later, runs)
}

test "no item is spare in a tangle of 20 stages with many open starts" (seed: u64) with scenarios {
  var rng = random.new(seed)
  runs = List.filled_by(20, _ => 1 + rng.below(12))
  var edges = tangle(edit rng, runs)
  for edit edge in edges {
    if edge.from >= edge.to or rng.below(3) == 0 {
      low = rng.below(2)
      edge = Edge { ..edge, start: Int.max_value(), open: model.Range { low, word: "{low}.." } }
    }
  }

  with_tool(() => {
    outcome = run_command("--fill", input: model.input_for(edges))
    expect outcome.exit_code == 0

    chosen = with_numbers(edges, outcome.stdout)
    expect model.can_finish(chosen, runs)
    for index, edge in edges {
      (low, start) = (edge.open?.low else edge.start, chosen[index].start)
      expect low <= start <= edge.start
      expect start == low or not could_start_with(edges, chosen, runs, index, start - 1)
    }
  })
}

test "a stall is counted at the top of each range, which is quoted as written" with scenarios {
  word = each("0..3", "03..003")
  with_tool(() => {
    expect run_command("", input: "lidar 1 -> 4 mapper\nmapper 4 -> 1 lidar start {word}\n")
      == CommandResult {
        exit_code: 4,
        stderr: """
          balance: stalled loop: lidar -> mapper -> lidar
          The rates match, but these queues start with too few items to keep it going:
            line 1: lidar 1 -> 4 mapper
              mapper never runs: it needs 4, and the queue holds 3
            line 2: mapper 4 -> 1 lidar start {word}
              lidar can't get past run 3: it needs 1, and the queue holds 0

          """,
      }
  })
}

test "even `auto` stalls if a loop needs 2^63 items or more" with scenarios {
  most = Int.max_value()
  with_tool(() => {
    input = "a {most} -> {most - 1} b start 0..0\nb {most - 1} -> {most} a start auto"
    outcome = run_command("", input: input)
    expect outcome.exit_code == 4 and outcome.stderr.contains("b start 0..0\n")
    expect outcome.stderr.ends_with(
      "a start auto\n    a can't get past run 1: it needs {most}, and the queue holds {most - 1}\n"
    )
  })
}

test "an open start never mends mismatched rates or too many runs" with scenarios {
  with_tool(() => {
    mismatched = run_command("", input: "lidar 1 -> 4 mapper\nmapper 3 -> 1 lidar start auto\n")
    expect mismatched.exit_code == 3 and mismatched.stdout == ""
    expect mismatched.stderr.contains("line 2: mapper 3 -> 1 lidar start auto\n")

    too_many = run_command("", input: "a {1 << 62} -> 1 b start auto\nb 2 -> 1 c start 1..")
    expect too_many.exit_code == 5 and too_many.stdout == ""
  })
}

test "a stalled loop with no open start suggests one, though another loop has one" with scenarios {
  input = "lidar 1 -> 4 mapper\nmapper 4 -> 1 lidar start auto\n"
    + "mapper 1 -> 1 planner\nplanner 1 -> 1 mapper\n"

  with_tool(() => {
    outcome = run_command("--fill", input: input)
    expect outcome.exit_code == 4 and outcome.stdout == ""
    expect outcome.stderr.ends_with(
      "\nWrite \"start auto\" on one of these lines to have the number worked out.\n"
    )
  })
}

test "a trillion items are worked out at once" with scenarios {
  with_tool(() => {
    input = "a 1 -> 1000000000000 b start 5\nb 1000000000000 -> 1 a start auto\n"
    expect run_command("--fill", input: input) == CommandResult {
      stdout: "a 1 -> 1000000000000 b start 5\nb 1000000000000 -> 1 a start 999999999995\n",
    }
  })
}

test "a start that would stall only after a trillion steps doesn't delay the search"
    with scenarios {
  n = 1_000_000_000_000
  others = "b 1 -> 1 a start 1\nb 1 -> {2 * n} c\nc {2 * n} -> 1 a start {n}\n"
  with_tool(() => {
    expect run_command("--fill", input: "a 1 -> 1 b start auto\n{others}")
      == CommandResult { stdout: "a 1 -> 1 b start {n}\n{others}" }
  })
}

test "a loop that goes round once a pixel doesn't delay the open starts" with scenarios {
  lines: List<(Text, Int)> = [
    ("denoise 1 -> 1 gain", 0),
    ("gain 1 -> 1 filter", 0),
    ("filter 1 -> 1 denoise", 1),
    ("filter 1 -> 8294400 stats", 0),
    ("stats 1 -> 1 exposure", 0),
    ("exposure 8294400 -> 1 gain", 8294400),
    ("exposure 1 -> 1 camera", 1),
  ]

  camera = "camera 8294400 -> 1 denoise\n"
  input = camera + lines.map(((ends, _)) => "{ends} start auto\n").join("")
  filled = camera + lines.map(((ends, start)) => "{ends} start {start}\n").join("")
  with_tool(() => {
    expect run_command("--fill", input: input) == CommandResult { stdout: filled }
  })
}

test "a loop that goes round a billion times doesn't delay another's open start" with scenarios {
  loops = "a 1 -> 1 b\nb 1 -> 1 a start 1\nb 1 -> 1000000000 c\nc 1000000000 -> 1 a start"
  with_tool(() => {
    expect run_command("--fill", input: "{loops} auto\n")
      == CommandResult { stdout: "{loops} 1000000000\n" }
  })
}

test "a small loop may be inside two slow ones whose turns never line up" with scenarios {
  (m, n) = (1_000_000_007, 1_999_999_973)
  small = "a 1 -> 1 b\nb 1 -> 1 a start 1\nb 1 -> {m} c\nb 1 -> {n} d\n"
  with_tool(() => {
    expect run_command("--fill", input: "{small}c {m} -> 1 a start auto\nd {n} -> 1 a start auto\n")
      == CommandResult { stdout: "{small}c {m} -> 1 a start {m}\nd {n} -> 1 a start {n}\n" }
  })
}

// Expects the fewest items for each start, and a true report of the stall with one item fewer.
fn check_prompt_answers(edit rng: random.Rng, paces: [Int]) {
  (edges, runs) = loops_at_paces(edit rng, paces)
  outcome = run_command("--fill", input: model.input_for(edges))
  expect outcome.exit_code == 0

  chosen = with_numbers(edges, outcome.stdout)
  expect model.loops_can_finish(chosen, runs)
  for index, edge in chosen {
    if edge.start == 0 { continue }

    so_far = chosen[..index] + [Edge { ..edge, start: edge.start - 1 }]
    expect not model.loops_can_finish(so_far + edges[index + 1..], runs)

    short = so_far + chosen[index + 1..]
    stalled = run_command("", input: model.input_for(short))
    expect stalled.exit_code == 4 and stalled.stdout == ""
    model.expect_true_stall(short, stalled.stderr)
  }
}

test "loops that go round billions of times delay no start and no stall" (seed: u64)
    with scenarios {
  var rng = random.new(seed), paces: List<Int> = [1, 1_000_000_000]
  for _ in 0..rng.below(3) {
    paces.push([1, 1000, 1_000_000_000, 1_000_000_000_000_000][rng.below(4)])
  }

  rng.shuffle(edit paces)
  with_tool(() => check_prompt_answers(edit rng, paces))
}
