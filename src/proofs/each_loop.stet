part of each_loop

// Each queue of the path leads to the producer of the next.
spec fn is_path(balanced: Balanced, path: [Queue]) -> Bool {
  (every queue in path { balanced.pipeline.queues.has(queue) })
    and every at in 1..path.size { path[at - 1].consumer == path[at].producer }
}

spec fn is_loop(balanced: Balanced, queues: [Queue]) -> Bool {
  is_path(balanced, queues)
    and queues.size > 0
    and queues[queues.size - 1].consumer == queues[0].producer
}

spec fn are_short(queues: [Queue], done: [Int]) -> Bool {
  every queue in queues { is_short(queue, done) }
}

spec fn finish_in_every_jam(balanced: Balanced, stages: Int) -> Bool {
  stages <= balanced.runs.size and every done: RunCounts {
    if is_jam(balanced, done.runs) {
      every stage in 0..stages { done.runs[stage] == balanced.runs[stage] }
    }
  }
}

// The stage has finished in every jam where the path's queues are short.
spec fn finishes_if_short(balanced: Balanced, path: [Queue], stage: Stage) -> Bool {
  stage < balanced.runs.size and every done: RunCounts {
    if is_jam(balanced, done.runs) and are_short(path, done.runs) {
      done.runs[stage] == balanced.runs[stage]
    }
  }
}

// None of these queues keeps the stage from finishing, in a jam where the path's queues are short.
spec fn are_ruled_out(balanced: Balanced, path: [Queue], stage: Stage, indexes: [Size]) -> Bool {
  every index in indexes {
    balanced.pipeline.queues.get(index) is some(queue)
      and (queue.consumer != stage or finishes_if_short(balanced, [queue] + path, stage))
  }
}

// Wherever the loop stalls, the stage has made at least this many runs. Only the first stage's
// count is taken not to be negative.
spec fn gets_past(queues: [Queue], stage: Stage, runs: Int) -> Bool {
  queues.size > 0 and every done: RunCounts {
    if are_short(queues, done.runs) and done.runs[queues[0].producer] >= 0 {
      stage < done.runs.size and done.runs[stage] >= runs
    }
  }
}

spec fn never_stalls(queues: [Queue]) -> Bool {
  queues.size > 0 and every done: RunCounts {
    if are_short(queues, done.runs) { done.runs[queues[0].producer] < 0 }
  }
}

// A loop that stalled after a whole period would have stalled a period earlier.
proof fn one_period_decides(balanced: Balanced, queues: [Queue], periods: Int) {
  require is_loop(balanced, queues), periods >= 1
  require every queue in queues { balanced.runs[queue.producer] % periods == 0 }
  require gets_past(queues, queues[0].producer, balanced.runs[queues[0].producer] / periods)
  claim never_stalls(queues)

  period = range_list(0, balanced.runs.size).map(stage => balanced.runs[stage] / periods)
  prove every at, queue in queues { balances(queue, period) } by {
    next = queues[if at + 1 == queues.size { 0 } else { at + 1 }]
    prove next.producer == queue.consumer and balanced.runs[next.producer] % periods == 0
    quotients_balance(queue, balanced.runs[queue.producer], balanced.runs[queue.consumer], periods)
  }

  prove every done: RunCounts {
    if are_short(queues, done.runs) { done.runs[queues[0].producer] < 0 }
  } by {
    stalls_before_the_start(queues, period, done)
  }
}

proof fn quotients_balance(queue: Queue, made: Int, taken: Int, factor: Int) {
  require factor >= 1, made >= 1, taken >= 1, made % factor == 0, taken % factor == 0
  require queue.produces * made == queue.consumes * taken
  claim queue.produces * (made / factor) == queue.consumes * (taken / factor)
}

proof fn stalls_before_the_start(queues: [Queue], period: [Int], done: RunCounts) {
  require queues.size > 0,
    are_short(queues, done.runs),
    every queue in queues { balances(queue, period) }

  spec first = queues[0].producer

  require period[first] >= 1, gets_past(queues, first, period[first])

  claim done.runs[first] < 0

  decreases max(done.runs[first] + 1, 0)

  if done.runs[first] >= 0 {
    size = min(done.runs.size, period.size)
    earlier = RunCounts { runs: range_list(0, size).map(stage => done.runs[stage] - period[stage]) }
    stalls_before_the_start(queues, period, earlier)
  }
}
