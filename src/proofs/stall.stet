// What a stall shows. The argument is made once, for any loop that's like the stalled one, since
// src/starts.stet finds its stalls in a renumbered copy of a few queues. The stalled loop itself is
// the case where no stage is renumbered.
part of stall

// `copied` is the queue with its stages renumbered, and `stages` gives their old numbers.
pub spec fn is_copy(copied: Queue, queue: Queue, stages: [Stage]) -> Bool {
  copied.producer < stages.size
    and copied.consumer < stages.size
    and stages[copied.producer] == queue.producer
    and stages[copied.consumer] == queue.consumer
    and copied.produces == queue.produces
    and copied.consumes == queue.consumes
}

// The queues have a loop like the stalled one, which starts with no more items.
pub spec fn has_loop_like(queues: [Queue], stall: Stall, stages: [Stage]) -> Bool {
  every copied in stall.queues {
    any queue in queues {
      is_copy(copied, queue, stages) and queue.start <= copied.start
    }
  }
}

// Whatever the order, a stage of the loop can't run more often than its copy had without starving.
proof fn like_loop_gets_no_further(stall: Stall, queues: [Queue], stages: [Stage], order: [Stage]) {
  require has_loop_like(queues, stall, stages)
  require every queue in queues { never_starves(queue, order) }
  claim every copied in stall.queues {
    order.count_of(stages[copied.consumer]) <= stall.done[copied.consumer]
  }

  if order.size > 0 {
    before = order[..order.size - 1]
    like_loop_gets_no_further(stall, queues, stages, before)

    // No producer has got further, so no queue has the items for its consumer to be the first.
    prove every copied in stall.queues {
      before.count_of(stages[copied.producer]) <= stall.done[copied.producer]
    }
  }
}

// Repeating a schedule would take every stage past the point where its copy stalled.
pub proof fn rules_out_like_loops(stall: Stall, pipeline: Pipeline, stages: [Stage]) {
  require has_loop_like(pipeline.queues, stall, stages)
  claim not has_schedule(pipeline)

  prove every order: Order { not is_schedule(pipeline, order.stages) } by {
    if is_schedule(pipeline, order.stages) {
      times = stall.done[stall.queues[0].consumer] + 1
      schedules.can_be_repeated(pipeline, order.stages, times)
      repeated = schedules.repeated(order.stages, times)
      like_loop_gets_no_further(stall, pipeline.queues, stages, repeated)
    }
  }
}

// Leaves each stage its own number.
spec fn same_stages(stall: Stall) -> [Stage] {
  claim result.size == stall.done.size and every at, stage in result { stage == at }

  range_list(0, stall.done.size).map(stage => Size(stage))
}

pub proof fn no_order_gets_further(stall: Stall, order: [Stage]) {
  require every queue in stall.queues { never_starves(queue, order) }
  claim every queue in stall.queues { order.count_of(queue.consumer) <= stall.done[queue.consumer] }

  // The stalled loop is like itself.
  like_loop_gets_no_further(stall, stall.queues, same_stages(stall), order)
}

pub proof fn rules_out_a_schedule(stall: Stall, pipeline: Pipeline) {
  require every queue in stall.queues { pipeline.queues.has(queue) }
  claim not has_schedule(pipeline)

  rules_out_like_loops(stall, pipeline, same_stages(stall))
}
