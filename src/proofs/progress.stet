part of progress

proof fn counts_after(order: [Stage], stage: Stage, times: Int, other: Stage) {
  require times >= 0
  claim then_run(order, stage, times).count_of(other)
    == order.count_of(other) + if other == stage { times } else { 0 }

  if times > 0 { counts_after(order, stage, times - 1, other) }
}

// How much one run of the stage changes the queue.
spec fn change(queue: Queue, stage: Stage) -> Int {
  added = if stage == queue.producer { Int(queue.produces) } else { 0 }
  taken = if stage == queue.consumer { Int(queue.consumes) } else { 0 }
  added - taken
}

proof fn level_after(queue: Queue, order: [Stage], stage: Stage, times: Int) {
  require times >= 0
  claim level(queue, then_run(order, stage, times))
    == level(queue, order) + times * change(queue, stage)

  counts_after(order, stage, times, queue.producer)
  counts_after(order, stage, times, queue.consumer)  // The level depends on both ends' counts.
}

proof fn level_is_held(queue: Queue, order: [Stage], done: [Count]) {
  require queue.producer < done.size, queue.consumer < done.size
  require every stage, runs in done { runs == order.count_of(stage) }
  claim level(queue, order) == queue.held_after(done)
}

proof fn runs_are_fed(queue: Queue, order: [Stage], stage: Stage, times: Int) {
  require times >= 0, never_starves(queue, order)
  require has_input(queue, level(queue, order), stage, times)
  require if queue.producer == queue.consumer { queue.produces == queue.consumes }
  claim never_starves(queue, then_run(order, stage, times))

  if times > 0 {
    runs_are_fed(queue, order, stage, times - 1)
    level_after(queue, order, stage, times - 1)
  }
}

// The level moves one way while a stage runs, so it's highest before the first run or after the
// last.
proof fn runs_fit(queue: Queue, order: [Stage], stage: Stage, times: Int, size: Int) {
  require times >= 0, never_overfills(queue, order, size)
  require if queue.touches(stage) { level(queue, then_run(order, stage, times)) <= size }
  claim never_overfills(queue, then_run(order, stage, times), size)

  prove order[..order.size] == order and level(queue, order) <= size

  if times > 0 {
    level_after(queue, order, stage, times)
    level_after(queue, order, stage, times - 1)
    runs_fit(queue, order, stage, times - 1, size)
  }
}

proof fn runs_reach(queue: Queue, order: [Stage], stage: Stage, times: Int, size: Int) {
  require times >= 0
  require reaches(queue, order, size) or level(queue, then_run(order, stage, times)) == size
  claim reaches(queue, then_run(order, stage, times), size)

  if times > 0 and reaches(queue, order, size) { runs_reach(queue, order, stage, times - 1, size) }
}

pub proof fn never_negative(queue: Queue, order: [Stage]) {
  require never_starves(queue, order)
  claim level(queue, order) >= 0

  if order.size > 0 {
    before = order[..order.size - 1]
    never_negative(queue, before)
  }
}

spec fn is_on_the_way(mark: Mark, order: [Stage], stages: Int) -> Bool {
  mark.done.size == stages
    and mark.order.size <= order.size
    and order[..mark.order.size] == mark.order
    and every stage, runs in mark.done { runs == mark.order.count_of(stage) }
}

proof fn counts_after_laps(order: [Stage], lap: [Stage], times: Int, stage: Stage) {
  require times >= 0
  claim (order + repeated(lap, times)).count_of(stage)
    == order.count_of(stage) + times * lap.count_of(stage)

  if times > 0 { counts_after_laps(order, lap, times - 1, stage) }
}

// How much the runs change the queue.
spec fn gain_in(queue: Queue, lap: [Stage]) -> Int { level(queue, lap) - queue.start }

proof fn level_after_laps(queue: Queue, order: [Stage], lap: [Stage], times: Int) {
  require times >= 0
  claim level(queue, order + repeated(lap, times))
    == level(queue, order) + times * gain_in(queue, lap)

  if times > 0 { level_after_laps(queue, order, lap, times - 1) }
}

// After `order`, the lap leaves the queue as it was, or only adds to it, or takes what it has.
spec fn allows_laps(queue: Queue, order: [Stage], lap: [Stage], times: Int) -> Bool {
  gain_in(queue, lap) == 0
    or lap.count_of(queue.consumer) == 0
    or (lap.count_of(queue.producer) == 0
      and level(queue, order) + times * gain_in(queue, lap) >= 0)
}

proof fn laps_are_safe(queue: Queue, before: [Stage], lap: [Stage], times: Int, size: Int) {
  spec order = before + lap

  require times >= 0, allows_laps(queue, order, lap, times)
  require never_starves(queue, order), never_overfills(queue, order, size)
  require level(queue, order) + times * gain_in(queue, lap) <= size

  claim never_starves(queue, order + repeated(lap, times))
  claim never_overfills(queue, order + repeated(lap, times), size)

  if times > 0 {
    prove order[..order.size] == order and level(queue, order) <= size
    laps_are_safe(queue, before, lap, times - 1, size)
    level_after_laps(queue, order, lap, times - 1)
    earlier = order + repeated(lap, times - 1)
    lap_is_safe(queue, before, earlier, lap, size)
  }
}

// What it takes for a lap that was safe after `before` to be safe again after `earlier`.
spec fn is_safe_after(
  queue: Queue,
  before: [Stage],
  earlier: [Stage],
  lap: [Stage],
  size: Int,
) -> Bool {
  level(queue, earlier) == level(queue, before)
    or (lap.count_of(queue.consumer) == 0 and level(queue, earlier + lap) <= size)
    or (lap.count_of(queue.producer) == 0 and level(queue, earlier + lap) >= 0)
}

proof fn lap_is_safe(queue: Queue, before: [Stage], earlier: [Stage], lap: [Stage], size: Int) {
  require never_starves(queue, before + lap), never_overfills(queue, before + lap, size)
  require never_starves(queue, earlier), never_overfills(queue, earlier, size)
  require is_safe_after(queue, before, earlier, lap, size)
  claim never_starves(queue, earlier + lap) and never_overfills(queue, earlier + lap, size)

  whole = earlier + lap
  prove earlier[..earlier.size] == earlier and level(queue, earlier) <= size
  prove every at in 0..=whole.size {
    level(queue, whole[..at]) <= size
      and if at < whole.size and whole[at] == queue.consumer {
        level(queue, whole[..at]) >= queue.consumes
      }
  } by {
    if at >= earlier.size {
      into = at - earlier.size
      run_of_lap_is_safe(queue, before, earlier, lap, size, into)
    }
  }
}

proof fn run_of_lap_is_safe(
  queue: Queue,
  before: [Stage],
  earlier: [Stage],
  lap: [Stage],
  size: Int,
  at: Int,
) {
  require never_starves(queue, before + lap), never_overfills(queue, before + lap, size)
  require 0 <= at <= lap.size, level(queue, earlier) <= size
  require is_safe_after(queue, before, earlier, lap, size)
  claim level(queue, earlier + lap[..at]) <= size
  claim if at < lap.size and lap[at] == queue.consumer {
    level(queue, earlier + lap[..at]) >= queue.consumes
  }

  (made, rest) = (lap[..at], lap[at..])
  prove (before + lap)[..before.size + at] == before + made
  prove lap == made + rest
  gains_add_up(queue, before, made)
  gains_add_up(queue, earlier, lap)
  gains_add_up(queue, made, rest)
  if at < lap.size and lap[at] == queue.consumer {
    prove rest[0] == queue.consumer and rest.count_of(queue.consumer) >= 1
    prove if lap.count_of(queue.producer) == 0 { gain_in(queue, rest) <= -queue.consumes }
  }
}

proof fn gains_add_up(queue: Queue, order: [Stage], more: [Stage]) {
  claim level(queue, order + more) == level(queue, order) + gain_in(queue, more)
}

proof fn more_runs_reach(queue: Queue, order: [Stage], more: [Stage], size: Int) {
  require reaches(queue, order, size) or level(queue, order + more) == size
  claim reaches(queue, order + more, size)
}
