// The terms that the claims use. An order lists stages, with one entry for each run.
import ./pipeline { Pipeline, Queue, Stage }

// These let a claim range over every order, or every count of runs, with no limit on their size.
pub spec data Order { stages: List<Stage> }
pub spec data RunCounts { runs: List<Int> }

// With this many runs of each stage, as many items enter the queue as leave it.
pub spec fn balances(queue: Queue, runs: [Int]) -> Bool {
  queue.producer < runs.size
    and queue.consumer < runs.size
    and queue.produces * runs[queue.producer] == queue.consumes * runs[queue.consumer]
}

// Every stage runs at least once, and every queue balances.
pub spec fn solves(queues: [Queue], runs: [Int]) -> Bool {
  (every count in runs { count >= 1 }) and every queue in queues { balances(queue, runs) }
}

// The counts give a number of runs for each stage of the pipeline, and solve it.
pub spec fn is_solution(pipeline: Pipeline, runs: [Int]) -> Bool {
  runs.size == pipeline.names.size and solves(pipeline.queues, runs)
}

// Some numbers of runs, however large, balance every queue.
pub spec fn rates_match(pipeline: Pipeline) -> Bool {
  any counts: RunCounts { is_solution(pipeline, counts.runs) }
}

// Every solution runs some stage 2^63 times or more.
pub spec fn needs_too_many_runs(pipeline: Pipeline) -> Bool {
  every counts: RunCounts {
    if is_solution(pipeline, counts.runs) { has_too_many(counts.runs) }
  }
}

pub spec fn has_too_many(runs: [Int]) -> Bool {
  any count in runs { count >= 1 << 63 }
}

// No solution runs any stage less often than this one does.
pub spec fn is_smallest(queues: [Queue], runs: [Int]) -> Bool {
  every other: RunCounts {
    if other.runs.size == runs.size and solves(queues, other.runs) {
      every stage in 0..runs.size { runs[stage] <= other.runs[stage] }
    }
  }
}

// What the queue holds after these runs.
pub spec fn level(queue: Queue, order: [Stage]) -> Int {
  added = queue.produces * order.count_of(queue.producer)
  taken = queue.consumes * order.count_of(queue.consumer)
  queue.start + added - taken
}

// Before each run of its consumer, the queue holds enough for that run.
pub spec fn never_starves(queue: Queue, order: [Stage]) -> Bool {
  every at in 0..order.size {
    if order[at] == queue.consumer { level(queue, order[..at]) >= queue.consumes }
  }
}

// At the start and after each run, the queue holds at most `size`.
pub spec fn never_overfills(queue: Queue, order: [Stage], size: Int) -> Bool {
  every at in 0..=order.size { level(queue, order[..at]) <= size }
}

// At the start or after some run, the queue holds exactly `size`.
pub spec fn reaches(queue: Queue, order: [Stage], size: Int) -> Bool {
  any at in 0..=order.size { level(queue, order[..at]) == size }
}

// Every stage runs, none starves, and every queue ends with what it started with.
pub spec fn is_schedule(pipeline: Pipeline, order: [Stage]) -> Bool {
  (every stage in 0..pipeline.names.size { order.count_of(stage) >= 1 })
    and every queue in pipeline.queues {
      never_starves(queue, order) and level(queue, order) == queue.start
    }
}

pub spec fn has_schedule(pipeline: Pipeline) -> Bool {
  any order: Order { is_schedule(pipeline, order.stages) }
}

// Every run of another stage comes before all of this stage's runs, or after them all.
pub spec fn is_together(order: [Stage], stage: Stage) -> Bool {
  every at in 0..order.size {
    order[at] == stage
      or order[..at].count_of(stage) == 0
      or order[..at].count_of(stage) == order.count_of(stage)
  }
}

// Some schedule has all of the stage's runs in a row.
pub spec fn can_run_together(pipeline: Pipeline, stage: Stage) -> Bool {
  any order: Order {
    is_schedule(pipeline, order.stages) and is_together(order.stages, stage)
  }
}

// The order, followed by `times` runs of the stage.
pub spec fn then_run(order: [Stage], stage: Stage, times: Int) -> [Stage] {
  if times <= 0 { order } else { then_run(order, stage, times - 1) + [stage] }
}
