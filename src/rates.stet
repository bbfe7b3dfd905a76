// Decides whether a pipeline's rates can be balanced at all. Starting items play no part in it.
part proofs/rates

import ./forest { Forest }
import ./meaning { RunCounts, balances, solves }
import ./pipeline { Pipeline, Queue, Stage }
import ./ratio { Ratio }

// Two routes between the same stages, which disagree on how often one runs compared with the other.
pub data Mismatch {
  queue: Queue,
  path: List<Queue>,  // from the queue's producer to its consumer, and empty if they're the same
  by_queue: Ratio,    // runs of the consumer for each run of the producer
  by_path: Ratio,
}

// Returns how often each stage runs for one run of its root, or fails with a Mismatch.
pub fn relative_runs(pipeline: Pipeline, forest: Forest) -> List<Ratio> {
  proved require forest.spans(pipeline)
  claim if fails {
    every counts: RunCounts { not solves(pipeline.queues, counts.runs) }
  }

  var ratios = List.filled(pipeline.names.size, Ratio.one())
  for stage in forest.order {
    link = forest.places[stage].link else continue
    parent = link.across_from(stage)
    ratios[stage] = across(link, parent, ratios[parent])
  }

  for queue in pipeline.queues {
    if across(queue, queue.producer, ratios[queue.producer]) != ratios[queue.consumer] {
      fail mismatch_between(queue, forest.path(queue.producer, queue.consumer))
    }
  }

  ratios
}

// Given how often the stage at one end of the queue runs, returns how often the other has to.
fn across(queue: Queue, stage: Stage, runs: Ratio) -> Ratio {
  claim is_across(queue, stage, runs, result)

  if stage == queue.producer {
    runs.scaled(queue.produces, queue.consumes)
  } else {
    runs.scaled(queue.consumes, queue.produces)
  }
}

// Follows the path again, and checks that it does disagree with the queue.
fn mismatch_between(queue: Queue, path: [Queue]) -> Mismatch {
  claim result.queue == queue and result.path == path
  claim every counts: RunCounts { not solves(path + [queue], counts.runs) }

  var stage = queue.producer, by_path = Ratio.one()
  for link in path {
    invariant every counts: RunCounts {
      if solves(path + [queue], counts.runs) {
        stage < counts.runs.size
          and by_path.relates(counts.runs[queue.producer], counts.runs[stage])
      }
    }

    if stage != link.producer and stage != link.consumer { panic("a path has a gap") }
    spec before = by_path
    by_path = across(link, stage, by_path)
    prove every counts: RunCounts {
      if solves(path + [queue], counts.runs) {
        by_path.relates(counts.runs[queue.producer], counts.runs[link.across_from(stage)])
      }
    } by {
      ratio_carries(link, stage, counts.runs, counts.runs[queue.producer], before, by_path)
    }

    stage = link.across_from(stage)
  }

  by_queue = across(queue, queue.producer, Ratio.one())
  if stage != queue.consumer or not by_path.differs_from(by_queue) {
    panic("rates were called mismatched, but they agree")
  }

  prove every counts: RunCounts { not solves(path + [queue], counts.runs) } by {
    if solves(path + [queue], counts.runs) {
      base = counts.runs[queue.producer]
      ratio_carries(queue, queue.producer, counts.runs, base, Ratio.one(), by_queue)
      ratio_is_unique(base, counts.runs[stage], by_path, by_queue)
    }
  }

  Mismatch { queue, path, by_queue, by_path }
}
