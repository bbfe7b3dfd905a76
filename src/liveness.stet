// Why it's enough to try the loops: if they have a schedule, so does the whole pipeline.
//
// The proof builds one, a run at a time. Among the unfinished stages of the highest rank, every
// input from outside is complete. So the one that the loops' schedule would first take further than
// it has got has enough input to run.
//
// The second half shows why it's enough to rule out every jam, which is what src/rings.stet does.
import ./balance { Balanced }
import ./meaning { Order, RunCounts, balances, has_schedule, is_schedule, level, never_starves }
import ./pipeline { Pipeline, Queue, Stage }
import ./proofs/schedules

pub proof fn loops_decide(balanced: Balanced, ranks: [u32], loops: Pipeline, order: [Stage]) {
  require has_loops(balanced.pipeline, ranks, loops), is_schedule(loops, order)
  claim has_schedule(balanced.pipeline)

  finish(Partial { balanced, ranks, order: [], left: balanced.runs }, loops, order)
}

// `loops` has every queue that doesn't lead to a lower rank.
pub spec fn has_loops(pipeline: Pipeline, ranks: [u32], loops: Pipeline) -> Bool {
  pipeline.flows_down(ranks)
    and loops.names.size == pipeline.names.size
    and every queue in pipeline.queues {
      if ranks[queue.producer] == ranks[queue.consumer] { loops.queues.has(queue) }
    }
}

// The start of a schedule, and how many runs each stage has left.
spec data Partial { balanced: Balanced, ranks: List<u32>, order: List<Stage>, left: List<Int> }

spec fn Partial.is_sound(self) -> Bool {
  @balanced.pipeline.flows_down(@ranks)
    and @left.size == @balanced.runs.size
    and (every stage, left in @left {
      left >= 0 and @order.count_of(stage) + left == @balanced.runs[stage]
    })
    and every queue in @balanced.pipeline.queues { never_starves(queue, @order) }
}

spec fn Partial.can_run(self, stage: Int) -> Bool {
  0 <= stage < @left.size and @left[stage] > 0 and every queue in @balanced.pipeline.queues {
    if queue.consumer == stage { level(queue, @order) >= queue.consumes }
  }
}

spec fn Partial.can_go_on(self) -> Bool {
  any stage in 0..@left.size { @can_run(stage) }
}

spec fn Partial.is_finished_above(self, rank: u32) -> Bool {
  @ranks.size == @left.size and every stage, left in @left {
    if @ranks[stage] > rank { left == 0 }
  }
}

// The guide has taken no unfinished stage of this rank further than it has got here.
spec fn Partial.is_ahead_of(self, guide: [Stage], rank: u32) -> Bool {
  @ranks.size == @left.size and every stage, left in @left {
    if left > 0 and @ranks[stage] == rank { guide.count_of(stage) <= @order.count_of(stage) }
  }
}

proof fn finish(partial: Partial, loops: Pipeline, order: [Stage]) {
  require partial.is_sound()
  require has_loops(partial.balanced.pipeline, partial.ranks, loops), is_schedule(loops, order)
  claim has_schedule(partial.balanced.pipeline)
  decreases partial.left.sum()

  if partial.left.find_where(left => left > 0) is some(unfinished) {
    some_stage_can_run(partial, loops, order, unfinished)
    if range_list(0, partial.left.size).first_where(stage => partial.can_run(stage))
        is some(stage) {
      run_is_sound(partial, stage)
      finish(partial.after(stage), loops, order)
    }
  } else {
    whole = Order { stages: partial.order }
    prove is_schedule(partial.balanced.pipeline, whole.stages)
  }
}

spec fn Partial.after(self, stage: Stage) -> Partial {
  if stage >= @left.size { return self }
  Partial { ..self, order: @order + [stage], left: @left.with_item_at(stage, @left[stage] - 1) }
}

proof fn run_is_sound(partial: Partial, stage: Stage) {
  require partial.is_sound(), partial.can_run(stage)
  claim partial.after(stage).is_sound()
}

proof fn some_stage_can_run(partial: Partial, loops: Pipeline, order: [Stage], unfinished: Stage) {
  require partial.is_sound(), unfinished < partial.left.size, partial.left[unfinished] > 0
  require has_loops(partial.balanced.pipeline, partial.ranks, loops), is_schedule(loops, order)
  claim partial.can_go_on()
  decreases u32.max_value() - partial.ranks[unfinished]

  rank = partial.ranks[unfinished]
  higher = range_list(0, partial.left.size)
    .first_where(stage => partial.ranks[stage] > rank and partial.left[stage] > 0)
  if higher is some(stage) {
    some_stage_can_run(partial, loops, order, stage)
  } else {
    times = partial.order.count_of(unfinished) + 1
    schedules.can_be_repeated(loops, order, times)
    follow(partial, rank, schedules.repeated(order, times), 0)
  }
}

// Follows the guide from `at` to the run where it first gets ahead.
proof fn follow(partial: Partial, rank: u32, guide: [Stage], at: Int) {
  require partial.is_sound(), partial.is_finished_above(rank), 0 <= at <= guide.size
  require partial.is_ahead_of(guide[..at], rank), not partial.is_ahead_of(guide, rank)
  require every queue in partial.balanced.pipeline.queues {
    if partial.ranks[queue.producer] == partial.ranks[queue.consumer] {
      never_starves(queue, guide)
    }
  }

  claim partial.can_go_on()
  decreases guide.size - at

  if partial.is_ahead_of(guide[..at + 1], rank) {
    follow(partial, rank, guide, at + 1)
  } else {
    stage = guide[at]
    prove stage < partial.left.size and partial.left[stage] > 0 and partial.ranks[stage] == rank
    prove every queue in partial.balanced.pipeline.queues {
      if queue.consumer == stage { level(queue, partial.order) >= queue.consumes }
    } by {
      if partial.left[queue.producer] > 0 {
        prove level(queue, partial.order) >= level(queue, guide[..at])
      }
    }
  }
}

// After this many runs of each stage, the queue holds too little for its consumer.
pub spec fn is_short(queue: Queue, done: [Int]) -> Bool {
  queue.producer < done.size
    and queue.consumer < done.size
    and queue.start + queue.produces * done[queue.producer]
      < queue.consumes * (done[queue.consumer] + 1)
}

// Each stage has had its runs, or lacks input.
pub spec fn is_jam(balanced: Balanced, done: [Int]) -> Bool {
  done.size == balanced.runs.size and every stage, runs in balanced.runs {
    done[stage] == runs
      or (0 <= done[stage] < runs and any queue in balanced.pipeline.queues {
        queue.consumer == stage and is_short(queue, done)
      })
  }
}

// Running any stage that can run ends in a jam, so that's a schedule if every jam is finished.
pub proof fn jams_decide(balanced: Balanced) {
  require every_jam_is_finished(balanced)
  claim has_schedule(balanced.pipeline)

  ranks = range_list(0, balanced.runs.size).map(_ => u32(0))
  run_to_a_jam(Partial { balanced, ranks, order: [], left: balanced.runs })
}

pub spec fn every_jam_is_finished(balanced: Balanced) -> Bool {
  every done: RunCounts {
    if is_jam(balanced, done.runs) {
      every stage, runs in balanced.runs { done.runs[stage] == runs }
    }
  }
}

proof fn run_to_a_jam(partial: Partial) {
  require partial.is_sound(), every_jam_is_finished(partial.balanced)
  claim has_schedule(partial.balanced.pipeline)
  decreases partial.left.sum()

  stages = range_list(0, partial.left.size)
  if stages.first_where(stage => partial.can_run(stage)) is some(stage) {
    run_is_sound(partial, stage)
    run_to_a_jam(partial.after(stage))
  } else {
    done = RunCounts { runs: stages.map(stage => partial.order.count_of(stage)) }
    prove every stage in 0..partial.left.size { not partial.can_run(stage) }
    prove is_jam(partial.balanced, done.runs)
    whole = Order { stages: partial.order }
    prove is_schedule(partial.balanced.pipeline, whole.stages)
  }
}
