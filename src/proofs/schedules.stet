// What holds of every schedule, for the other proofs to use.
import ../meaning { RunCounts, is_schedule, is_solution, level, never_starves }
import ../pipeline { Pipeline, Queue, Stage }

// How often the order runs each stage.
pub spec fn counts_in(pipeline: Pipeline, order: [Stage]) -> RunCounts {
  RunCounts { runs: range_list(0, pipeline.names.size).map(stage => order.count_of(stage)) }
}

pub proof fn counts_are_a_solution(pipeline: Pipeline, order: [Stage]) {
  require is_schedule(pipeline, order)
  claim is_solution(pipeline, counts_in(pipeline, order).runs)
}

pub spec fn repeated(order: [Stage], times: Int) -> [Stage] {
  if times <= 0 { [] } else { repeated(order, times - 1) + order }
}

// A schedule leaves every queue as it was, so it can be repeated for as long as anyone likes.
pub proof fn can_be_repeated(pipeline: Pipeline, order: [Stage], times: Int) {
  require is_schedule(pipeline, order), times >= 0
  claim every stage in 0..pipeline.names.size { repeated(order, times).count_of(stage) >= times }

  claim every queue in pipeline.queues { never_starves(queue, repeated(order, times)) } by {
    queue_repeats(queue, order, times)
  }
}

proof fn queue_repeats(queue: Queue, order: [Stage], times: Int) {
  require times >= 0, never_starves(queue, order), level(queue, order) == queue.start
  claim never_starves(queue, repeated(order, times))
  claim level(queue, repeated(order, times)) == queue.start

  if times > 0 {
    queue_repeats(queue, order, times - 1)
    before = repeated(order, times - 1)
    whole = before + order
    prove every at in 0..whole.size {
      if whole[at] == queue.consumer { level(queue, whole[..at]) >= queue.consumes }
    } by {
      if at >= before.size { prove whole[..at] == before + order[..at - before.size] }
    }
  }
}
