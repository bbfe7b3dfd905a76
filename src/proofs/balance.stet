part of balance

// Each fraction is in lowest terms, and a root's is 1.
spec fn are_in_lowest_terms(fractions: [(Int, Int)], forest: Forest) -> Bool {
  forest.places.size == fractions.size and every stage, fraction in fractions {
    root = forest.places[stage].root
    are_coprime(fraction.0, fraction.1)
      and root < fractions.size
      and forest.places[root].root == root
      and fractions[root].0 == fractions[root].1
  }
}

// Each stage runs at least once, and its fraction times as often as its root.
spec fn follows(fractions: [(Int, Int)], forest: Forest, runs: [Int]) -> Bool {
  are_in_lowest_terms(fractions, forest)
    and runs.size == fractions.size
    and every stage, fraction in fractions {
      runs[stage] >= 1 and runs[stage] * fraction.1 == runs[forest.places[stage].root] * fraction.0
    }
}

proof fn large_ratio_needs_too_many(
  pipeline: Pipeline,
  forest: Forest,
  ratios: [Ratio],
  stage: Stage,
) {
  require rates.are_relative_runs(pipeline, forest, ratios), stage < ratios.size
  require max(ratios[stage].numerator.value(), ratios[stage].denominator.value()) >= 1 << 63
  claim needs_too_many_runs(pipeline)

  ratio = ratios[stage]
  prove every counts: RunCounts {
    if is_solution(pipeline, counts.runs) { has_too_many(counts.runs) }
  } by {
    root = forest.places[stage].root
    divisors.denominator_divides(
      ratio.numerator.value(),
      ratio.denominator.value(),
      counts.runs[stage],
      counts.runs[root],
    )
  }
}

// Any runs that follow the fractions are multiples of these, stage by stage.
spec fn divide_every_count(factors: [Runs], fractions: [(Int, Int)], forest: Forest) -> Bool {
  factors.size == fractions.size and every counts: RunCounts {
    if follows(fractions, forest, counts.runs) {
      every stage, factor in factors { counts.runs[stage] % factor == 0 }
    }
  }
}

proof fn lcm_divides_every_count(
  root_runs: [Runs],
  fractions: [(Int, Int)],
  forest: Forest,
  stage: Stage,
) {
  require are_in_lowest_terms(fractions, forest), stage < fractions.size
  require divide_every_count(root_runs, fractions, forest)

  spec root = forest.places[stage].root
  spec multiple = divisors.lcm(root_runs[root], fractions[stage].1)
  claim every counts: RunCounts {
    if follows(fractions, forest, counts.runs) {
      0 < multiple <= counts.runs[root] and counts.runs[root] % multiple == 0
    }
  } by {
    divisors.denominator_divides(
      fractions[stage].0,
      fractions[stage].1,
      counts.runs[stage],
      counts.runs[root],
    )
    divisors.lcm_is_least(root_runs[root], fractions[stage].1, counts.runs[root])
  }
}

proof fn no_count_is_lower(
  root_runs: [Runs],
  fractions: [(Int, Int)],
  forest: Forest,
  stage: Stage,
) {
  require are_in_lowest_terms(fractions, forest), stage < fractions.size
  require divide_every_count(root_runs, fractions, forest)

  spec root = forest.places[stage].root
  spec whole = root_runs[root] / fractions[stage].1
  claim every counts: RunCounts {
    if follows(fractions, forest, counts.runs) { whole * fractions[stage].0 <= counts.runs[stage] }
  }
}

// No runs that follow the fractions are lower than these, at any of the stages so far.
spec fn is_below_every_count(runs: [Runs], fractions: [(Int, Int)], forest: Forest) -> Bool {
  runs.size <= fractions.size and every counts: RunCounts {
    if follows(fractions, forest, counts.runs) {
      every stage, count in runs { count <= counts.runs[stage] }
    }
  }
}

// Runs that follow the same fractions as a solution are a solution too.
proof fn following_solves(
  pipeline: Pipeline,
  fractions: [(Int, Int)],
  forest: Forest,
  runs: [Int],
) {
  require forest.spans(pipeline), follows(fractions, forest, runs)
  require any counts: RunCounts {
    is_solution(pipeline, counts.runs) and follows(fractions, forest, counts.runs)
  }

  claim is_solution(pipeline, runs)

  prove every counts: RunCounts {
    if is_solution(pipeline, counts.runs) and follows(fractions, forest, counts.runs) {
      is_solution(pipeline, runs)
    }
  } by {
    prove every queue in pipeline.queues { balances(queue, runs) } by {
      balances_in_proportion(queue, fractions, forest, runs, counts.runs)
    }
  }
}

proof fn balances_in_proportion(
  queue: Queue,
  fractions: [(Int, Int)],
  forest: Forest,
  ours: [Int],
  theirs: [Int],
) {
  require follows(fractions, forest, ours),
    follows(fractions, forest, theirs),
    balances(queue, theirs)
  require forest.places[queue.producer].root == forest.places[queue.consumer].root
  claim balances(queue, ours)

  root = forest.places[queue.producer].root
  prove every stage in [queue.producer, queue.consumer] {
    ours[stage] * theirs[root] == theirs[stage] * ours[root]
  }
}
