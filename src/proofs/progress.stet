part of progress

proof fn counts_after(order: [Stage], stage: Stage, times: Int, other: Stage) {
  require times >= 0
  claim then_run(order, stage, times).count_of(other)
    == order.count_of(other) + if other == stage { times } else { 0 }

  if times > 0 { counts_after(order, stage, times - 1, other) }
}

// How much one run of the stage changes the queue.
spec fn change(queue: Queue, stage: Stage) -> Int {
  added = if stage == queue.producer { Int(queue.produces) } else { 0 }
  taken = if stage == queue.consumer { Int(queue.consumes) } else { 0 }
  added - taken
}

proof fn level_after(queue: Queue, order: [Stage], stage: Stage, times: Int) {
  require times >= 0
  claim level(queue, then_run(order, stage, times))
    == level(queue, order) + times * change(queue, stage)

  counts_after(order, stage, times, queue.producer)
  counts_after(order, stage, times, queue.consumer)  // The level depends on both ends' counts.
}

proof fn level_is_held(queue: Queue, order: [Stage], done: [Count]) {
  require queue.producer < done.size, queue.consumer < done.size
  require every stage, runs in done { runs == order.count_of(stage) }
  claim level(queue, order) == queue.held_after(done)
}

proof fn runs_are_fed(queue: Queue, order: [Stage], stage: Stage, times: Int) {
  require times >= 0, never_starves(queue, order)
  require has_input(queue, level(queue, order), stage, times)
  require if queue.producer == queue.consumer { queue.produces == queue.consumes }
  claim never_starves(queue, then_run(order, stage, times))

  if times > 0 {
    runs_are_fed(queue, order, stage, times - 1)
    level_after(queue, order, stage, times - 1)
  }
}

// The level moves one way while a stage runs, so it's highest before the first run or after the
// last.
proof fn runs_fit(queue: Queue, order: [Stage], stage: Stage, times: Int, size: Int) {
  require times >= 0, never_overfills(queue, order, size)
  require if queue.touches(stage) { level(queue, then_run(order, stage, times)) <= size }
  claim never_overfills(queue, then_run(order, stage, times), size)

  prove order[..order.size] == order and level(queue, order) <= size

  if times > 0 {
    level_after(queue, order, stage, times)
    level_after(queue, order, stage, times - 1)
    runs_fit(queue, order, stage, times - 1, size)
  }
}

proof fn runs_reach(queue: Queue, order: [Stage], stage: Stage, times: Int, size: Int) {
  require times >= 0
  require reaches(queue, order, size) or level(queue, then_run(order, stage, times)) == size
  claim reaches(queue, then_run(order, stage, times), size)

  if times > 0 and reaches(queue, order, size) { runs_reach(queue, order, stage, times - 1, size) }
}

pub proof fn never_negative(queue: Queue, order: [Stage]) {
  require never_starves(queue, order)
  claim level(queue, order) >= 0

  if order.size > 0 {
    before = order[..order.size - 1]
    never_negative(queue, before)
  }
}
