// A schedule leaves every queue as it was, so it can be repeated for as long as anyone likes.
import ./meaning { is_schedule, level, never_starves }
import ./pipeline { Pipeline, Queue, Stage }

pub spec fn repeated(order: [Stage], times: Int) -> [Stage] {
  if times <= 0 { [] } else { repeated(order, times - 1) + order }
}

pub proof fn schedule_repeats(pipeline: Pipeline, order: [Stage], times: Int) {
  require is_schedule(pipeline, order), times >= 0
  claim every stage in 0..pipeline.names.size { repeated(order, times).count_of(stage) >= times }

  claim every queue in pipeline.queues { never_starves(queue, repeated(order, times)) } by {
    queue_repeats(queue, order, times)
  }
}

proof fn queue_repeats(queue: Queue, order: [Stage], times: Int) {
  require times >= 0, never_starves(queue, order), level(queue, order) == queue.start
  claim never_starves(queue, repeated(order, times))
  claim level(queue, repeated(order, times)) == queue.start

  if times > 0 {
    queue_repeats(queue, order, times - 1)
    before = repeated(order, times - 1)
    whole = before + order
    prove every at in 0..whole.size {
      if whole[at] == queue.consumer { level(queue, whole[..at]) >= queue.consumes }
    } by {
      if at >= before.size { prove whole[..at] == before + order[..at - before.size] }
    }
  }
}
