part of verdict

proof fn schedule_needs_matching_rates(pipeline: Pipeline) {
  claim if has_schedule(pipeline) { rates_match(pipeline) }

  prove every order: Order {
    if is_schedule(pipeline, order.stages) { rates_match(pipeline) }
  } by {
    schedules.counts_are_a_solution(pipeline, order.stages)
  }
}
