part of rates

spec fn is_across(queue: Queue, stage: Stage, near: Ratio, far: Ratio) -> Bool {
  (up, down) = if stage == queue.producer {
    (queue.produces, queue.consumes)
  } else {
    (queue.consumes, queue.produces)
  }

  far.relates(near.denominator.value() * down, near.numerator.value() * up)
}

// If `near` gives the runs at one end of a balanced queue, then `far` gives those at the other.
proof fn ratio_carries(
  queue: Queue,
  stage: Stage,
  runs: [Int],
  base: Int,
  near: Ratio,
  far: Ratio,
) {
  require balances(queue, runs), stage == queue.producer or stage == queue.consumer
  require near.relates(base, runs[stage]), is_across(queue, stage, near, far)
  claim far.relates(base, runs[queue.across_from(stage)])

  (up, down) = if stage == queue.producer {
    (queue.produces, queue.consumes)
  } else {
    (queue.consumes, queue.produces)
  }

  other = runs[queue.across_from(stage)]
  prove other * down == runs[stage] * up
  prove far.relates(base, other) by {
    scale = near.denominator.value() * down
    prove other * far.denominator.value() * scale == base * far.numerator.value() * scale
  }
}

proof fn ratio_is_unique(base: Int, runs: Int, a: Ratio, b: Ratio) {
  require base >= 1, a.relates(base, runs), b.relates(base, runs)
  claim b.relates(a.denominator.value(), a.numerator.value())
}

spec fn roots_run_once(forest: Forest, ratios: [Ratio]) -> Bool {
  forest.places.size == ratios.size and every stage, place in forest.places {
    if place.link is none { ratios[stage].relates(1, 1) }
  }
}

// The ratios at the queue's two ends are in the proportion that its rates call for.
spec fn agrees(queue: Queue, ratios: [Ratio]) -> Bool {
  queue.producer < ratios.size
    and queue.consumer < ratios.size
    and is_across(queue, queue.producer, ratios[queue.producer], ratios[queue.consumer])
}

proof fn solution_follows_ratios(
  pipeline: Pipeline,
  forest: Forest,
  ratios: [Ratio],
  runs: [Int],
  stage: Stage,
) {
  require forest.spans(pipeline), roots_run_once(forest, ratios), stage < ratios.size
  require every queue in pipeline.queues { agrees(queue, ratios) }
  require is_solution(pipeline, runs)
  claim ratios[stage].relates(runs[forest.places[stage].root], runs[stage])
  decreases forest.places[stage].depth

  if forest.places[stage].link is some(link) {
    parent = link.across_from(stage)
    solution_follows_ratios(pipeline, forest, ratios, runs, parent)
    prove agrees(link, ratios) and balances(link, runs)
    ratio_carries(
      link,
      parent,
      runs,
      runs[forest.places[stage].root],
      ratios[parent],
      ratios[stage],
    )
  }
}

// Whole numbers in the same proportions as the ratios, with `base` for a ratio of 1.
spec data Scaled { base: Int, runs: List<Int> }

spec fn scaled_up(ratios: [Ratio]) -> Scaled {
  claim result.base >= 1 and result.runs.size == ratios.size
  claim every at, ratio in ratios {
    result.runs[at] >= 1 and ratio.relates(result.base, result.runs[at])
  }

  last = ratios.last() else return Scaled { base: 1, runs: [] }
  before = scaled_up(ratios[..ratios.size - 1])
  Scaled {
    base: before.base * last.denominator.value(),
    runs: before.runs.map(runs => runs * last.denominator.value())
      + [before.base * last.numerator.value()],
  }
}

proof fn scaled_runs_balance(queue: Queue, ratios: [Ratio], base: Int, runs: [Int]) {
  require agrees(queue, ratios), runs.size == ratios.size
  require every at, ratio in ratios { ratio.relates(base, runs[at]) }
  claim balances(queue, runs)

  near = ratios[queue.producer]
  far = ratios[queue.consumer]
  prove near.relates(base, runs[queue.producer]) and far.relates(base, runs[queue.consumer])
  scale = near.denominator.value() * far.denominator.value()
  prove queue.produces * runs[queue.producer] * scale
    == queue.consumes * runs[queue.consumer] * scale
}

proof fn ratios_give_a_solution(pipeline: Pipeline, ratios: [Ratio]) {
  require ratios.size == pipeline.names.size
  require every queue in pipeline.queues { agrees(queue, ratios) }
  claim rates_match(pipeline)

  scaled = scaled_up(ratios)
  prove every queue in pipeline.queues { balances(queue, scaled.runs) } by {
    scaled_runs_balance(queue, ratios, scaled.base, scaled.runs)
  }

  counts = RunCounts { runs: scaled.runs }
  prove is_solution(pipeline, counts.runs)
}
