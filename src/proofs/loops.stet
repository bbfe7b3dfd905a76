// Why it's enough to try the loops: if they have a schedule, so does the whole pipeline.
//
// The proof builds one, a run at a time. Among the unfinished stages of the highest rank, every
// input from outside is complete. So the one that the loops' schedule would first take further than
// it has got has enough input to run.
import ../balance { Balanced }
import ../meaning { Order, has_schedule, is_schedule, level, never_starves }
import ../pipeline { Pipeline, Stage }
import ./partial { Partial, run_is_sound }
import ./schedules

pub proof fn loops_decide(balanced: Balanced, ranks: [u32], loops: Pipeline, order: [Stage]) {
  require has_loops(balanced.pipeline, ranks, loops), is_schedule(loops, order)
  claim has_schedule(balanced.pipeline)

  finish(Partial { balanced, order: [], left: balanced.runs }, ranks, loops, order)
}

// `loops` has every queue that doesn't lead to a lower rank.
pub spec fn has_loops(pipeline: Pipeline, ranks: [u32], loops: Pipeline) -> Bool {
  pipeline.flows_down(ranks)
    and loops.names.size == pipeline.names.size
    and every queue in pipeline.queues {
      if ranks[queue.producer] == ranks[queue.consumer] { loops.queues.has(queue) }
    }
}

spec fn can_go_on(partial: Partial) -> Bool {
  any stage in 0..partial.left.size { partial.can_run(stage) }
}

spec fn is_finished_above(partial: Partial, ranks: [u32], rank: u32) -> Bool {
  ranks.size == partial.left.size and every stage, left in partial.left {
    if ranks[stage] > rank { left == 0 }
  }
}

// The guide has taken no unfinished stage of this rank further than it has got here.
spec fn is_ahead_of(partial: Partial, ranks: [u32], rank: u32, guide: [Stage]) -> Bool {
  ranks.size == partial.left.size and every stage, left in partial.left {
    if left > 0 and ranks[stage] == rank { guide.count_of(stage) <= partial.order.count_of(stage) }
  }
}

proof fn finish(partial: Partial, ranks: [u32], loops: Pipeline, order: [Stage]) {
  require partial.is_sound()
  require has_loops(partial.balanced.pipeline, ranks, loops), is_schedule(loops, order)
  claim has_schedule(partial.balanced.pipeline)
  decreases partial.left.sum()

  if partial.left.find_where(left => left > 0) is some(unfinished) {
    some_stage_can_run(partial, ranks, loops, order, unfinished)
    if range_list(0, partial.left.size).first_where(stage => partial.can_run(stage))
        is some(stage) {
      run_is_sound(partial, stage)
      finish(partial.after(stage), ranks, loops, order)
    }
  } else {
    whole = Order { stages: partial.order }
    prove is_schedule(partial.balanced.pipeline, whole.stages)
  }
}

proof fn some_stage_can_run(
  partial: Partial,
  ranks: [u32],
  loops: Pipeline,
  order: [Stage],
  unfinished: Stage,
) {
  require partial.is_sound(), unfinished < partial.left.size, partial.left[unfinished] > 0
  require has_loops(partial.balanced.pipeline, ranks, loops), is_schedule(loops, order)
  claim can_go_on(partial)
  decreases u32.max_value() - ranks[unfinished]

  rank = ranks[unfinished]
  higher = range_list(0, partial.left.size)
    .first_where(stage => ranks[stage] > rank and partial.left[stage] > 0)
  if higher is some(stage) {
    some_stage_can_run(partial, ranks, loops, order, stage)
  } else {
    times = partial.order.count_of(unfinished) + 1
    schedules.can_be_repeated(loops, order, times)
    follow(partial, ranks, rank, schedules.repeated(order, times), 0)
  }
}

// Follows the guide from `at` to the run where it first gets ahead.
proof fn follow(partial: Partial, ranks: [u32], rank: u32, guide: [Stage], at: Int) {
  require partial.is_sound(), partial.balanced.pipeline.flows_down(ranks)
  require is_finished_above(partial, ranks, rank), 0 <= at <= guide.size
  require is_ahead_of(partial, ranks, rank, guide[..at]),
    not is_ahead_of(partial, ranks, rank, guide)
  require every queue in partial.balanced.pipeline.queues {
    if ranks[queue.producer] == ranks[queue.consumer] { never_starves(queue, guide) }
  }

  claim can_go_on(partial)
  decreases guide.size - at

  if is_ahead_of(partial, ranks, rank, guide[..at + 1]) {
    follow(partial, ranks, rank, guide, at + 1)
  } else {
    stage = guide[at]
    prove stage < partial.left.size and partial.left[stage] > 0 and ranks[stage] == rank
    prove every queue in partial.balanced.pipeline.queues {
      if queue.consumer == stage { level(queue, partial.order) >= queue.consumes }
    } by {
      if partial.left[queue.producer] > 0 {
        prove level(queue, partial.order) >= level(queue, guide[..at])
      }
    }
  }
}
