// The smallest whole number of runs for each stage that leaves every queue as it was.
part proofs/balance

import ./divisors { are_coprime }
import ./forest { Forest, Place, hangs_from_root }
import ./meaning {
  RunCounts, balances, has_too_many, is_smallest, needs_too_many_runs, rates_match, solves,
}
import ./pipeline { Count, Pipeline, Queue, Stage }
import ./rates
import ./ratio { Ratio }

pub type Runs = Int where it >= 1

// The rates match, but some stage would have to run more often than an Int can count.
pub type TooManyRuns {}

pub type Balanced { pub readonly pipeline: Pipeline, pub readonly runs: List<Runs> }
  claim @runs.size == @pipeline.names.size
  claim every queue in @pipeline.queues { balances(queue, @runs) }
  claim is_smallest(@pipeline.queues, @runs)

// Fails with a rates.Mismatch or TooManyRuns. Parts that no queue connects are solved separately.
pub fn solve(pipeline: Pipeline) -> Balanced {
  claim if succeeds { result.pipeline == pipeline }
  claim if fails rates.Mismatch { .. } {
    every counts: RunCounts { not solves(pipeline.queues, counts.runs) }
  }

  claim if fails TooManyRuns {} { rates_match(pipeline) and needs_too_many_runs(pipeline) }

  forest = Forest.of(pipeline)
  ratios = rates.relative_runs(pipeline, forest)
  var fractions = List<(Int, Int)>()
  for stage, ratio in ratios {
    invariant fractions.size == stage
    invariant every at, fraction in fractions {
      fraction.0 == ratios[at].numerator.value() and fraction.1 == ratios[at].denominator.value()
    }

    // A stage runs at least its numerator's times, and its root at least the denominator's.
    fraction = ratio.to_ints() else {
      proof large_ratio_needs_too_many(pipeline, forest, ratios, stage)
      fail TooManyRuns {}
    }

    fractions.push(fraction)
  }

  prove every counts: RunCounts {
    if meaning.is_solution(pipeline, counts.runs) { follows(fractions, forest, counts.runs) }
  }

  runs = clear_denominators(fractions, forest)
  if not is_solution(pipeline, runs) { panic("the runs don't solve the balance equations") }
  if not is_in_lowest_terms(pipeline, forest, runs) { panic("the runs aren't the smallest") }
  Balanced { pipeline, runs }
}

// Each root runs as often as the least common multiple of the denominators in its part.
fn clear_denominators(fractions: [(Int, Int)], forest: Forest) -> List<Runs> {
  proved require are_in_lowest_terms(fractions, forest)
  claim if fails {
    every counts: RunCounts {
      if follows(fractions, forest, counts.runs) { has_too_many(counts.runs) }
    }
  }

  var root_runs = List.filled(fractions.size, Runs(1))
  for stage, (_, denominator) in fractions {
    invariant root_runs.size == fractions.size and divide_every_count(root_runs, fractions, forest)

    root = forest.places[stage].root
    proof lcm_divides_every_count(root_runs, fractions, forest, stage)
    multiple = root_runs[root]
    root_runs[root] = product(multiple / divisors.gcd(multiple, denominator), denominator)
  }

  var runs = List<Runs>()
  for stage, (numerator, denominator) in fractions {
    proof no_count_is_lower(root_runs, fractions, forest, stage)
    runs.push(product(root_runs[forest.places[stage].root] / denominator, numerator))
  }

  runs
}

fn product(a: Int, b: Int) -> Int { a.checked_mul(b) else fail TooManyRuns {} }

fn is_solution(pipeline: Pipeline, runs: [Runs]) -> Bool {
  runs.size == pipeline.names.size and pipeline.queues.all(queue => {
    i128(queue.produces) * runs[queue.producer] == i128(queue.consumes) * runs[queue.consumer]
  })
}

// Checks that the runs have no common factor in any connected part.
fn is_in_lowest_terms(pipeline: Pipeline, forest: Forest, runs: [Runs]) -> Bool {
  proved require forest.spans(pipeline) and solves(pipeline.queues, runs)
  claim if result { is_smallest(pipeline.queues, runs) }

  places = forest.places
  if places.size != runs.size { return false }

  var factors = List.filled(runs.size, Count(0))
  for stage, place in places {
    invariant every root, factor in factors { factor == part_gcd(places, runs, root, stage) }

    factors[place.root] = common_factor(factors[place.root], runs[stage])
  }

  if places.any(place => factors[place.root] != 1) { return false }

  prove every other: RunCounts {
    if other.runs.size == runs.size and solves(pipeline.queues, other.runs) {
      every stage in 0..runs.size { runs[stage] <= other.runs[stage] }
    }
  } by {
    prove every stage in 0..runs.size { runs[stage] <= other.runs[stage] } by {
      coprime_is_smallest(pipeline.queues, places, runs, other.runs, stage)
    }
  }

  true
}

// This is Int.gcd, in a form that the proof can follow step by step.
fn common_factor(a: Count, b: Count) -> Count {
  claim result == euclid(a, b)

  if b == 0 { a } else { common_factor(b, a % b) }
}
