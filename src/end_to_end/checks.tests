// Comparisons of the whole command with the model, which the tests of several topics share.
import server/scenarios { CommandResult, run_command }
import ../model { Edge }

// Compares the command with the model. No stage may need more than `most` runs.
pub fn check_with_model(edges: [Edge], stages: Int, most: Int) -> CommandResult {
  outcome = run_command("", input: model.input_for(edges))
  runs = model.fewest_runs(edges, stages, most) else {
    expect outcome.exit_code == 3 and outcome.stdout == ""
    expect model.fewest_runs(blamed(edges, outcome.stderr), stages, most) is none
    model.expect_true_mismatch(edges, outcome.stderr)
    return outcome
  }

  if model.can_finish(edges, runs) {
    expect outcome.exit_code == 0 and outcome.stderr == ""
    printed = model.read_output(outcome.stdout, stages)
    expect printed.runs == runs
    model.expect_good_plan(edges, printed)
  } else {
    expect outcome.exit_code == 4 and outcome.stdout == ""
    expect not model.can_finish(blamed(edges, outcome.stderr), runs)
    model.expect_true_stall(edges, outcome.stderr)
  }

  outcome
}

// The queues that a report names have to show its fault by themselves.
pub fn blamed(edges: [Edge], report: Str) -> List<Edge> {
  var named = List<Edge>()
  for index, edge in edges {
    if report.contains("line {index + 1}:") { named.push(edge) }
  }

  named
}

// Compares --together with the model, and with the usual answer. The starts are plain.
pub fn check_together(edges: [Edge], stages: Int, stage: Int) -> CommandResult {
  usual = run_command("", input: model.input_for(edges))
  outcome = run_command("--together s{stage}", input: model.input_for(edges))
  if usual.exit_code != 0 {
    expect outcome == usual
    return outcome
  }

  runs = model.read_output(usual.stdout, stages).runs
  if model.short_of_batch(edges, runs, stage) is some((index, held)) {
    expect outcome.exit_code == 0 and outcome.stdout == usual.stdout
    expect outcome.stderr.ends_with(
      "{model.quote(edges, index)}    the batch needs {edges[index].takes * runs[stage]}, "
        + "and the queue can gather {held} before s{stage} runs\n"
    )
  } else {
    expect outcome.exit_code == 0 and outcome.stderr == ""
    expect outcome.stdout.lines().count(line => "{line} ".starts_with("  s{stage} ")) == 1
    printed = model.read_output(outcome.stdout, stages)
    expect printed.runs == runs
    model.expect_good_plan(edges, printed, batched: stage)
  }

  outcome
}

// Returns the queues with the starts that --fill printed.
pub fn with_numbers(edges: [Edge], filled: Str) -> List<Edge> {
  numbers = filled.lines().map(line => line.cut_last(' ').1?.to_int() else panic("{line}"))
  List.filled_by(edges.size, at => Edge { ..edges[at], start: numbers[at], open: none })
}
