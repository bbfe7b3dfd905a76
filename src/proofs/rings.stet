part of rings

// Each queue of the path leads to the producer of the next.
spec fn is_path(balanced: Balanced, path: [Queue]) -> Bool {
  (every queue in path { balanced.pipeline.queues.has(queue) })
    and every at in 1..path.size { path[at - 1].consumer == path[at].producer }
}

spec fn is_ring(balanced: Balanced, ring: [Queue]) -> Bool {
  is_path(balanced, ring) and ring.size > 0 and ring[ring.size - 1].consumer == ring[0].producer
}

spec fn are_short(queues: [Queue], done: [Int]) -> Bool {
  every queue in queues { is_short(queue, done) }
}

spec fn finish_in_every_jam(balanced: Balanced, stages: Int) -> Bool {
  stages <= balanced.runs.size and every done: RunCounts {
    if is_jam(balanced, done.runs) {
      every stage in 0..stages { done.runs[stage] == balanced.runs[stage] }
    }
  }
}

// The stage has finished in every jam where the path's queues are short.
spec fn finishes_if_short(balanced: Balanced, path: [Queue], stage: Stage) -> Bool {
  stage < balanced.runs.size and every done: RunCounts {
    if is_jam(balanced, done.runs) and are_short(path, done.runs) {
      done.runs[stage] == balanced.runs[stage]
    }
  }
}

// None of these queues keeps the stage from finishing, in a jam where the path's queues are short.
spec fn are_ruled_out(balanced: Balanced, path: [Queue], stage: Stage, indexes: [Size]) -> Bool {
  every index in indexes {
    balanced.pipeline.queues.get(index) is some(queue)
      and (queue.consumer != stage or finishes_if_short(balanced, [queue] + path, stage))
  }
}

// Wherever the ring is stuck, the stage has made at least this many runs. Only the first stage's
// count is taken not to be negative.
spec fn gets_past(ring: [Queue], stage: Stage, runs: Int) -> Bool {
  ring.size > 0 and every done: RunCounts {
    if are_short(ring, done.runs) and done.runs[ring[0].producer] >= 0 {
      stage < done.runs.size and done.runs[stage] >= runs
    }
  }
}

spec fn is_never_stuck(ring: [Queue]) -> Bool {
  ring.size > 0 and every done: RunCounts {
    if are_short(ring, done.runs) { done.runs[ring[0].producer] < 0 }
  }
}

// A ring that was stuck after a whole period would have been stuck a period earlier.
proof fn one_period_decides(balanced: Balanced, ring: [Queue], repeats: Int) {
  require is_ring(balanced, ring), repeats >= 1
  require every queue in ring { balanced.runs[queue.producer] % repeats == 0 }
  require gets_past(ring, ring[0].producer, balanced.runs[ring[0].producer] / repeats)
  claim is_never_stuck(ring)

  period = range_list(0, balanced.runs.size).map(stage => balanced.runs[stage] / repeats)
  prove every at, queue in ring { balances(queue, period) } by {
    next = ring[if at + 1 == ring.size { 0 } else { at + 1 }]
    prove next.producer == queue.consumer and balanced.runs[next.producer] % repeats == 0
    quotients_balance(queue, balanced.runs[queue.producer], balanced.runs[queue.consumer], repeats)
  }

  prove every done: RunCounts {
    if are_short(ring, done.runs) { done.runs[ring[0].producer] < 0 }
  } by {
    is_stuck_before_the_start(ring, period, done)
  }
}

proof fn quotients_balance(queue: Queue, made: Int, taken: Int, factor: Int) {
  require factor >= 1, made >= 1, taken >= 1, made % factor == 0, taken % factor == 0
  require queue.produces * made == queue.consumes * taken
  claim queue.produces * (made / factor) == queue.consumes * (taken / factor)
}

proof fn is_stuck_before_the_start(ring: [Queue], period: [Int], done: RunCounts) {
  require ring.size > 0, are_short(ring, done.runs), every queue in ring { balances(queue, period) }

  spec first = ring[0].producer

  require period[first] >= 1, gets_past(ring, first, period[first])

  claim done.runs[first] < 0

  decreases max(done.runs[first] + 1, 0)

  if done.runs[first] >= 0 {
    size = min(done.runs.size, period.size)
    earlier = RunCounts { runs: range_list(0, size).map(stage => done.runs[stage] - period[stage]) }
    is_stuck_before_the_start(ring, period, earlier)
  }
}
