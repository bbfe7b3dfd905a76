// Decides whether a pipeline's rates can be balanced at all. Starting items play no part in it.
part proofs/rates

import ./forest { Forest }
import ./meaning { RunCounts, balances, is_solution, rates_match, solves }
import ./pipeline { Pipeline, Queue, Stage }
import ./ratio { Ratio }

// Two routes between the same stages, which disagree on how often one runs compared with the other.
pub data Mismatch {
  queue: Queue,
  path: List<Queue>,  // from the queue's producer to its consumer, and empty if they're the same
  by_queue: Ratio,    // runs of the consumer for each run of the producer
  by_path: Ratio,
}

// In every solution, each stage runs its ratio times as often as its root.
pub spec fn are_relative_runs(pipeline: Pipeline, forest: Forest, ratios: [Ratio]) -> Bool {
  forest.spans(pipeline) and ratios.size == pipeline.names.size and every counts: RunCounts {
    if is_solution(pipeline, counts.runs) {
      every stage, ratio in ratios {
        ratio.relates(counts.runs[forest.places[stage].root], counts.runs[stage])
      }
    }
  }
}

// Returns how often each stage runs for one run of its root, or fails with a Mismatch.
pub fn relative_runs(pipeline: Pipeline, forest: Forest) -> List<Ratio> {
  proved require forest.spans(pipeline)
  claim if fails {
    every counts: RunCounts { not solves(pipeline.queues, counts.runs) }
  }

  claim if succeeds {
    rates_match(pipeline) and are_relative_runs(pipeline, forest, result)
  }

  var ratios = List.filled(pipeline.names.size, Ratio.one())
  for stage in forest.order {
    invariant ratios.size == pipeline.names.size and roots_run_once(forest, ratios)

    link = forest.places[stage].link else continue
    parent = link.across_from(stage)
    ratios[stage] = across(link, parent, ratios[parent])
  }

  for queue in pipeline.queues {
    if across(queue, queue.producer, ratios[queue.producer]) != ratios[queue.consumer] {
      fail mismatch_between(queue, forest.path(queue.producer, queue.consumer))
    }
  }

  proof ratios_give_a_solution(pipeline, ratios)
  prove every counts: RunCounts {
    if is_solution(pipeline, counts.runs) {
      every stage, ratio in ratios {
        ratio.relates(counts.runs[forest.places[stage].root], counts.runs[stage])
      }
    }
  } by {
    prove every stage, ratio in ratios {
      ratio.relates(counts.runs[forest.places[stage].root], counts.runs[stage])
    } by {
      solution_follows_ratios(pipeline, forest, ratios, counts.runs, stage)
    }
  }

  ratios
}

// Given how often the stage at one end of the queue runs, returns how often the other has to.
fn across(queue: Queue, stage: Stage, runs: Ratio) -> Ratio {
  claim is_across(queue, stage, runs, result)

  if stage == queue.producer {
    runs.scaled(queue.produces, queue.consumes)
  } else {
    runs.scaled(queue.consumes, queue.produces)
  }
}

// Follows the path again, and checks that it does disagree with the queue.
fn mismatch_between(queue: Queue, path: [Queue]) -> Mismatch {
  claim result.queue == queue and result.path == path
  claim every counts: RunCounts { not solves(path + [queue], counts.runs) }

  var stage = queue.producer, by_path = Ratio.one()
  for link in path {
    invariant every counts: RunCounts {
      if solves(path + [queue], counts.runs) {
        stage < counts.runs.size
          and by_path.relates(counts.runs[queue.producer], counts.runs[stage])
      }
    }

    if stage != link.producer and stage != link.consumer { panic("a path has a gap") }
    spec before = by_path
    by_path = across(link, stage, by_path)
    prove every counts: RunCounts {
      if solves(path + [queue], counts.runs) {
        by_path.relates(counts.runs[queue.producer], counts.runs[link.across_from(stage)])
      }
    } by {
      ratio_carries(link, stage, counts.runs, counts.runs[queue.producer], before, by_path)
    }

    stage = link.across_from(stage)
  }

  by_queue = across(queue, queue.producer, Ratio.one())
  if stage != queue.consumer or not by_path.differs_from(by_queue) {
    panic("rates were called mismatched, but they agree")
  }

  prove every counts: RunCounts { not solves(path + [queue], counts.runs) } by {
    if solves(path + [queue], counts.runs) {
      base = counts.runs[queue.producer]
      ratio_carries(queue, queue.producer, counts.runs, base, Ratio.one(), by_queue)
      ratio_is_unique(base, counts.runs[stage], by_path, by_queue)
    }
  }

  Mismatch { queue, path, by_queue, by_path }
}
