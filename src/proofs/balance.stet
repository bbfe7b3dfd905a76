part of balance

spec fn euclid(a: Int, b: Int) -> Int {
  decreases max(b, 0)

  if a < 0 or b <= 0 { a } else { euclid(b, a % b) }
}

// The gcd of the runs of those stages, among the first `count`, that have this root.
spec fn part_gcd(places: [Place], runs: [Int], root: Int, count: Int) -> Int {
  if count <= 0 or count > places.size or count > runs.size { return 0 }
  before = part_gcd(places, runs, root, count - 1)
  if places[count - 1].root == root { euclid(before, runs[count - 1]) } else { before }
}

// Any two solutions are in proportion throughout a connected part.
proof fn in_proportion(queues: [Queue], places: [Place], ours: [Int], theirs: [Int], stage: Stage) {
  require ours.size == places.size, theirs.size == places.size, stage < places.size
  require solves(queues, ours), solves(queues, theirs)
  require every each_stage in 0..places.size { hangs_from_root(queues, places, each_stage) }
  claim places[stage].root < places.size
  claim ours[stage] * theirs[places[stage].root] == theirs[stage] * ours[places[stage].root]
  decreases places[stage].depth

  if places[stage].link is some(link) {
    parent = link.across_from(stage)
    root = places[stage].root
    in_proportion(queues, places, ours, theirs, parent)
    prove balances(link, ours) and balances(link, theirs)
    rate = if stage == link.producer { link.produces } else { link.consumes }
    prove rate * (ours[stage] * theirs[root]) == rate * (theirs[stage] * ours[root])
  }
}

proof fn euclid_keeps_multiples(a: Int, b: Int, scale: Int, unit: Int) {
  require a >= 0, b >= 0, scale >= 1, unit >= 1, a * scale % unit == 0, b * scale % unit == 0
  claim euclid(a, b) >= 0 and euclid(a, b) * scale % unit == 0
  decreases b

  if b > 0 {
    // The scaled remainder is a difference of two multiples of the unit.
    prove a % b * scale == (a * scale / unit - a / b * (b * scale / unit)) * unit
    euclid_keeps_multiples(b, a % b, scale, unit)
  }
}

// Our runs at the root divide `theirs[root]` times each of our runs in its part, and so times their
// gcd.
proof fn gcd_is_in_proportion(
  queues: [Queue],
  places: [Place],
  ours: [Int],
  theirs: [Int],
  root: Stage,
  count: Int,
) {
  require ours.size == places.size,
    theirs.size == places.size,
    root < places.size,
    0 <= count <= places.size
  require solves(queues, ours), solves(queues, theirs)
  require every stage in 0..places.size { hangs_from_root(queues, places, stage) }
  claim part_gcd(places, ours, root, count) >= 0
  claim part_gcd(places, ours, root, count) * theirs[root] % ours[root] == 0

  if count > 0 {
    last = count - 1
    gcd_is_in_proportion(queues, places, ours, theirs, root, last)
    if places[last].root == root {
      in_proportion(queues, places, ours, theirs, last)
      euclid_keeps_multiples(
        part_gcd(places, ours, root, last),
        ours[last],
        theirs[root],
        ours[root],
      )
    }
  }
}

// A solution with no common factor in a connected part is the smallest there.
proof fn coprime_is_smallest(
  queues: [Queue],
  places: [Place],
  ours: [Int],
  theirs: [Int],
  stage: Stage,
) {
  require ours.size == places.size, theirs.size == places.size, stage < places.size
  require solves(queues, ours), solves(queues, theirs)
  require every each_stage in 0..places.size { hangs_from_root(queues, places, each_stage) }
  require part_gcd(places, ours, places[stage].root, places.size) == 1
  claim ours[stage] <= theirs[stage]

  root = places[stage].root
  in_proportion(queues, places, ours, theirs, stage)
  gcd_is_in_proportion(queues, places, ours, theirs, root, places.size)
  prove theirs[root] >= ours[root]
}

spec fn are_in_lowest_terms(fractions: [(Int, Int)], forest: Forest) -> Bool {
  forest.places.size == fractions.size and every stage, fraction in fractions {
    are_coprime(fraction.0, fraction.1) and forest.places[stage].root < fractions.size
  }
}

// Each stage runs at least once, and its fraction times as often as its root.
spec fn follows(fractions: [(Int, Int)], forest: Forest, runs: [Int]) -> Bool {
  are_in_lowest_terms(fractions, forest)
    and runs.size == fractions.size
    and every stage, fraction in fractions {
      runs[stage] >= 1 and runs[stage] * fraction.1 == runs[forest.places[stage].root] * fraction.0
    }
}

proof fn large_ratio_needs_too_many(
  pipeline: Pipeline,
  forest: Forest,
  ratios: [Ratio],
  stage: Stage,
) {
  require rates.are_relative_runs(pipeline, forest, ratios), stage < ratios.size
  require max(ratios[stage].numerator.value(), ratios[stage].denominator.value()) >= 1 << 63
  claim needs_too_many_runs(pipeline)

  ratio = ratios[stage]
  prove every counts: RunCounts {
    if meaning.is_solution(pipeline, counts.runs) { has_too_many(counts.runs) }
  } by {
    root = forest.places[stage].root
    divisors.denominator_divides(
      ratio.numerator.value(),
      ratio.denominator.value(),
      counts.runs[stage],
      counts.runs[root],
    )
  }
}

// Any runs that follow the fractions are multiples of these, stage by stage.
spec fn divide_every_count(factors: [Runs], fractions: [(Int, Int)], forest: Forest) -> Bool {
  factors.size == fractions.size and every counts: RunCounts {
    if follows(fractions, forest, counts.runs) {
      every stage, factor in factors { counts.runs[stage] % factor == 0 }
    }
  }
}

proof fn lcm_divides_every_count(
  root_runs: [Runs],
  fractions: [(Int, Int)],
  forest: Forest,
  stage: Stage,
) {
  require are_in_lowest_terms(fractions, forest), stage < fractions.size
  require divide_every_count(root_runs, fractions, forest)

  spec root = forest.places[stage].root
  spec multiple = divisors.lcm(root_runs[root], fractions[stage].1)
  claim every counts: RunCounts {
    if follows(fractions, forest, counts.runs) {
      0 < multiple <= counts.runs[root] and counts.runs[root] % multiple == 0
    }
  } by {
    divisors.denominator_divides(
      fractions[stage].0,
      fractions[stage].1,
      counts.runs[stage],
      counts.runs[root],
    )
    divisors.lcm_is_least(root_runs[root], fractions[stage].1, counts.runs[root])
  }
}

proof fn no_count_is_lower(
  root_runs: [Runs],
  fractions: [(Int, Int)],
  forest: Forest,
  stage: Stage,
) {
  require are_in_lowest_terms(fractions, forest), stage < fractions.size
  require divide_every_count(root_runs, fractions, forest)

  spec root = forest.places[stage].root
  spec whole = root_runs[root] / fractions[stage].1
  claim every counts: RunCounts {
    if follows(fractions, forest, counts.runs) { whole * fractions[stage].0 <= counts.runs[stage] }
  } by {
    prove root_runs[root] <= counts.runs[root]
    prove whole * fractions[stage].1 <= counts.runs[root]
    prove whole * fractions[stage].0 * fractions[stage].1 <= counts.runs[stage] * fractions[stage].1
  }
}
