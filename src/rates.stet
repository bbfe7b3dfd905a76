// Decides whether a pipeline's rates can be balanced at all. Starting items play no part in it.
import ./forest { Forest }
import ./pipeline { Pipeline, Queue, Stage }
import ./ratio { Ratio }

// Two routes between the same stages, which disagree on how often one runs compared with the other.
pub data Mismatch {
  queue: Queue,
  path: List<Queue>,  // from the queue's producer to its consumer, and empty if they're the same
  by_queue: Ratio,    // runs of the consumer for each run of the producer
  by_path: Ratio,
}

// Returns how often each stage runs for one run of its root, or fails with a Mismatch.
pub fn relative_runs(pipeline: Pipeline, forest: Forest) -> List<Ratio> {
  var ratios = List.filled(pipeline.names.size, Ratio.one())
  for stage in forest.order {
    link = forest.places[stage].link else continue
    parent = link.across_from(stage)
    ratios[stage] = across(link, parent, ratios[parent])
  }

  for queue in pipeline.queues {
    if across(queue, queue.producer, ratios[queue.producer]) != ratios[queue.consumer] {
      fail mismatch_between(queue, forest.path(queue.producer, queue.consumer))
    }
  }

  ratios
}

// Given how often the stage at one end of the queue runs, returns how often the other has to.
fn across(queue: Queue, stage: Stage, runs: Ratio) -> Ratio {
  if stage == queue.producer {
    runs.scaled(queue.produces, queue.consumes)
  } else {
    runs.scaled(queue.consumes, queue.produces)
  }
}

fn mismatch_between(queue: Queue, path: [Queue]) -> Mismatch {
  var stage = queue.producer, by_path = Ratio.one()
  for link in path {
    by_path = across(link, stage, by_path)
    stage = link.across_from(stage)
  }

  Mismatch { queue, path, by_queue: across(queue, queue.producer, Ratio.one()), by_path }
}
