// The smallest whole number of runs for each stage that leaves every queue as it was.
part proofs/balance

import ./divisors { are_coprime }
import ./forest { Forest, root_is_its_own }
import ./meaning {
  RunCounts, balances, has_too_many, is_smallest, is_solution, needs_too_many_runs, rates_match,
  solves,
}
import ./pipeline { Count, Pipeline, Queue, Stage }
import ./rates
import ./ratio { Ratio }

pub type Runs = Int where it >= 1

// The rates match, but some stage would have to run more often than an Int can count.
pub type TooManyRuns {}

pub type Balanced { pub readonly pipeline: Pipeline, pub readonly runs: List<Runs> }
  claim @runs.size == @pipeline.names.size
  claim every queue in @pipeline.queues { balances(queue, @runs) }
  claim is_smallest(@pipeline.queues, @runs)

// Starting items play no part in the balance.
pub fn Balanced.set_start(edit self, index: Size, start: Count) {
  @pipeline.set_start(index, start)
}

// Fails with a rates.Mismatch or TooManyRuns. Parts that no queue connects are solved separately.
pub fn solve(pipeline: Pipeline) -> Balanced {
  claim if succeeds { result.pipeline == pipeline }
  claim if fails rates.Mismatch { .. } {
    every counts: RunCounts { not solves(pipeline.queues, counts.runs) }
  }

  claim if fails TooManyRuns {} { rates_match(pipeline) and needs_too_many_runs(pipeline) }

  forest = Forest.of(pipeline)
  ratios = rates.relative_runs(pipeline, forest)
  var fractions = List<(Int, Int)>()
  for stage, ratio in ratios {
    invariant fractions.size == stage
    invariant every at, fraction in fractions {
      fraction.0 == ratios[at].numerator.value() and fraction.1 == ratios[at].denominator.value()
    }

    // A stage runs at least its numerator's times, and its root at least the denominator's.
    fraction = ratio.to_ints() else {
      proof large_ratio_needs_too_many(pipeline, forest, ratios, stage)
      fail TooManyRuns {}
    }

    fractions.push(fraction)
  }

  prove every stage, place in forest.places { forest.places[place.root].root == place.root } by {
    root_is_its_own(pipeline, forest, stage)
  }

  prove every counts: RunCounts {
    if is_solution(pipeline, counts.runs) { follows(fractions, forest, counts.runs) }
  }

  runs = clear_denominators(fractions, forest)
  proof following_solves(pipeline, fractions, forest, runs)
  Balanced { pipeline, runs }
}

// Each root runs as often as the least common multiple of the denominators in its part.
fn clear_denominators(fractions: [(Int, Int)], forest: Forest) -> List<Runs> {
  proved require are_in_lowest_terms(fractions, forest)
  claim if fails {
    every counts: RunCounts {
      if follows(fractions, forest, counts.runs) { has_too_many(counts.runs) }
    }
  }

  claim if succeeds { follows(fractions, forest, result) }
  claim if succeeds { is_below_every_count(result, fractions, forest) }

  var root_runs = List.filled(fractions.size, Runs(1))
  for stage, (_, denominator) in fractions {
    // Every solution runs each root a multiple of this, so if it overflows, they all do.
    invariant root_runs.size == fractions.size and divide_every_count(root_runs, fractions, forest)
    invariant every earlier in 0..stage {
      root_runs[forest.places[earlier].root] % fractions[earlier].1 == 0
    }

    root = forest.places[stage].root
    proof lcm_divides_every_count(root_runs, fractions, forest, stage)
    multiple = root_runs[root]
    root_runs[root] = product(multiple / divisors.gcd(multiple, denominator), denominator)
  }

  var runs = List<Runs>()
  for stage, (numerator, denominator) in fractions {
    invariant runs.size == stage and is_below_every_count(runs, fractions, forest)
    invariant every earlier, count in runs {
      count * fractions[earlier].1 == root_runs[forest.places[earlier].root] * fractions[earlier].0
    }

    proof no_count_is_lower(root_runs, fractions, forest, stage)
    runs.push(product(root_runs[forest.places[stage].root] / denominator, numerator))
  }

  runs
}

fn product(a: Int, b: Int) -> Int { a.checked_mul(b) else fail TooManyRuns {} }
