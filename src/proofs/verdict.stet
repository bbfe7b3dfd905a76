part of verdict

// How often a schedule runs each stage is a solution.
proof fn schedule_needs_matching_rates(pipeline: Pipeline) {
  claim if has_schedule(pipeline) { rates_match(pipeline) }

  prove every order: Order {
    if is_schedule(pipeline, order.stages) { rates_match(pipeline) }
  } by {
    counts = RunCounts {
      runs: range_list(0, pipeline.names.size).map(stage => order.stages.count_of(stage)),
    }

    prove is_solution(pipeline, counts.runs)
  }
}
