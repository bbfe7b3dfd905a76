// Why it's enough to rule out every jam, which is what src/each_loop.stet does.
import ../balance { Balanced }
import ../meaning { Order, RunCounts, has_schedule, is_schedule }
import ../pipeline { Queue }
import ./partial { Partial, run_is_sound }

// After this many runs of each stage, the queue holds too little for its consumer.
pub spec fn is_short(queue: Queue, done: [Int]) -> Bool {
  queue.producer < done.size
    and queue.consumer < done.size
    and queue.start + queue.produces * done[queue.producer]
      < queue.consumes * (done[queue.consumer] + 1)
}

// Each stage has had its runs, or lacks input.
pub spec fn is_jam(balanced: Balanced, done: [Int]) -> Bool {
  done.size == balanced.runs.size and every stage, runs in balanced.runs {
    done[stage] == runs
      or (0 <= done[stage] < runs and any queue in balanced.pipeline.queues {
        queue.consumer == stage and is_short(queue, done)
      })
  }
}

// Running any stage that can run ends in a jam, so that's a schedule if every jam is finished.
pub proof fn jams_decide(balanced: Balanced) {
  require every_jam_is_finished(balanced)
  claim has_schedule(balanced.pipeline)

  run_to_a_jam(Partial { balanced, order: [], left: balanced.runs })
}

pub spec fn every_jam_is_finished(balanced: Balanced) -> Bool {
  every done: RunCounts {
    if is_jam(balanced, done.runs) {
      every stage, runs in balanced.runs { done.runs[stage] == runs }
    }
  }
}

proof fn run_to_a_jam(partial: Partial) {
  require partial.is_sound(), every_jam_is_finished(partial.balanced)
  claim has_schedule(partial.balanced.pipeline)
  decreases partial.left.sum()

  stages = range_list(0, partial.left.size)
  if stages.first_where(stage => partial.can_run(stage)) is some(stage) {
    run_is_sound(partial, stage)
    run_to_a_jam(partial.after(stage))
  } else {
    done = RunCounts { runs: stages.map(stage => partial.order.count_of(stage)) }
    prove every stage in 0..partial.left.size { not partial.can_run(stage) }
    prove is_jam(partial.balanced, done.runs)
    whole = Order { stages: partial.order }
    prove is_schedule(partial.balanced.pipeline, whole.stages)
  }
}
