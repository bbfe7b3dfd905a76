// The smallest whole number of runs for each stage that leaves every queue as it was.
import ./forest { Forest }
import ./meaning { RunCounts, balances, solves }
import ./pipeline { Pipeline, Queue }
import ./rates

pub type Runs = Int where it >= 1

// The rates match, but some stage would have to run more often than an Int can count.
pub type TooManyRuns {}

pub type Balanced { pub readonly pipeline: Pipeline, pub readonly runs: List<Runs> }
  claim @runs.size == @pipeline.names.size
  claim every queue in @pipeline.queues { balances(queue, @runs) }

// Fails with a rates.Mismatch or TooManyRuns. Parts that no queue connects are solved separately.
pub fn solve(pipeline: Pipeline) -> Balanced {
  claim if succeeds { result.pipeline == pipeline }
  claim if fails rates.Mismatch { .. } {
    every counts: RunCounts { not solves(pipeline.queues, counts.runs) }
  }

  forest = Forest.of(pipeline)
  var fractions = List<(Int, Int)>()
  for ratio in rates.relative_runs(pipeline, forest) {
    // A stage runs at least its numerator's times, and its root at least the denominator's.
    fractions.push(ratio.to_ints() else fail TooManyRuns {})
  }

  runs = clear_denominators(fractions, forest)
  if not is_solution(pipeline, runs) { panic("the runs don't solve the balance equations") }
  Balanced { pipeline, runs }
}

fn is_solution(pipeline: Pipeline, runs: [Runs]) -> Bool {
  runs.size == pipeline.names.size and pipeline.queues.all(queue => {
    i128(queue.produces) * runs[queue.producer] == i128(queue.consumes) * runs[queue.consumer]
  })
}

// Each root runs as often as the least common multiple of the denominators in its part.
fn clear_denominators(fractions: [(Int, Int)], forest: Forest) -> List<Runs> {
  var root_runs = List.filled(fractions.size, 1)
  for stage, (_, denominator) in fractions {
    edit multiple = root_runs[forest.places[stage].root]
    multiple = product(multiple / multiple.gcd(denominator), denominator)
  }

  var runs = List<Runs>()
  for stage, (numerator, denominator) in fractions {
    runs.push(product(root_runs[forest.places[stage].root] / denominator, numerator))
  }

  runs
}

fn product(a: Int, b: Int) -> Int { a.checked_mul(b) else fail TooManyRuns {} }
