part of batch

// Until `idle` runs, no order takes the stage past this many runs.
spec fn is_limit(pipeline: Pipeline, idle: Stage, stage: Stage, limit: Int) -> Bool {
  every order: Order {
    if order.stages.count_of(idle) == 0 and is_fed(pipeline, order.stages) {
      order.stages.count_of(stage) <= limit
    }
  }
}

spec fn is_fed(pipeline: Pipeline, order: [Stage]) -> Bool {
  every queue in pipeline.queues { never_starves(queue, order) }
}

spec fn are_limits(limits: Map<Stage, Count>, pipeline: Pipeline, idle: Stage) -> Bool {
  every stage, limit in limits { is_limit(pipeline, idle, stage, limit) }
}

proof fn limit_passes_on(pipeline: Pipeline, idle: Stage, queue: Queue, limit: Count, most: Int) {
  require pipeline.queues.has(queue), is_limit(pipeline, idle, queue.producer, limit)
  require queue.start + queue.produces * limit < queue.consumes * (most + 1)
  claim is_limit(pipeline, idle, queue.consumer, most)

  prove every order: Order {
    if order.stages.count_of(idle) == 0 and is_fed(pipeline, order.stages) {
      order.stages.count_of(queue.consumer) <= most
    }
  } by {
    never_negative(queue, order.stages)
  }
}

proof fn rules_out_a_batch(balanced: Balanced, queue: Queue, limit: Count) {
  require balanced.pipeline.queues.has(queue), queue.producer != queue.consumer
  require is_limit(balanced.pipeline, queue.consumer, queue.producer, limit)
  require queue.start + queue.produces * limit < queue.consumes * balanced.runs[queue.consumer]
  claim not can_run_together(balanced.pipeline, queue.consumer)

  pipeline = balanced.pipeline
  prove every order: Order {
    if is_schedule(pipeline, order.stages) { not is_together(order.stages, queue.consumer) }
  } by {
    runs_at_least(balanced, order.stages, queue.consumer)
    if is_together(order.stages, queue.consumer) {
      batch_is_cut_short(pipeline, queue, limit, order.stages, order.stages.size)
    }
  }
}

// No solution is below the balanced one.
proof fn runs_at_least(balanced: Balanced, order: [Stage], stage: Stage) {
  require is_schedule(balanced.pipeline, order), stage < balanced.runs.size
  claim order.count_of(stage) >= balanced.runs[stage]

  schedules.counts_are_a_solution(balanced.pipeline, order)
}

// The producer doesn't run during the batch, so it's within its limit until the batch ends.
proof fn batch_is_cut_short(
  pipeline: Pipeline,
  queue: Queue,
  limit: Count,
  order: [Stage],
  end: Int,
) {
  require pipeline.queues.has(queue), queue.producer != queue.consumer, 0 <= end <= order.size
  require is_limit(pipeline, queue.consumer, queue.producer, limit)
  require is_fed(pipeline, order), is_together(order, queue.consumer)
  claim queue.consumes * order[..end].count_of(queue.consumer)
    <= queue.start + queue.produces * limit
  claim if order[..end].count_of(queue.consumer) < order.count_of(queue.consumer) {
    order[..end].count_of(queue.producer) <= limit
  }

  decreases end

  if end > 0 {
    batch_is_cut_short(pipeline, queue, limit, order, end - 1)
    prove order[..end] == order[..end - 1] + [order[end - 1]]
    prove order == order[..end] + order[end..]
    so_far = Order { stages: order[..end] }
    prove is_fed(pipeline, so_far.stages)
  }
}
