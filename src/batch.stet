// Decides whether a stage can make all its runs in a row, and says what that asks of its queues.
//
// It can if its input queues can gather enough before its first run. Only a loop can prevent that,
// since the stages on it can't get far until they have the stage's own output.
part proofs/batch

import ./balance { Balanced }
import ./draft { Draft }
import ./meaning { Order, can_run_together, is_schedule, is_together, never_starves }
import ./pipeline { Count, Pipeline, Queue, Stage }
import ./progress { never_negative }
import ./proofs/schedules

// Before its consumer's first run, the queue can't gather all that the batch would take.
pub data Shortfall { queue: Queue, gathered: i128, needed: i128 }

// Returns the first of the stage's input queues that falls short. The pipeline mustn't stall.
pub fn shortfall(balanced: Balanced, stage: Stage) -> Shortfall? {
  // A batch is never turned down if some schedule has it.
  claim if result is not none { not can_run_together(balanced.pipeline, stage) }

  limits = limits_without(balanced, stage)
  for index in balanced.pipeline.queues_at[stage] {
    queue = balanced.pipeline.queues[index]
    if queue.producer == stage { continue }

    limit = limits.get(queue.producer) else continue
    gathered = supply(queue, limit)
    needed = i128(queue.consumes) * balanced.runs[stage]
    if gathered < needed {
      proof rules_out_a_batch(balanced, queue, limit)
      return Shortfall { queue, gathered, needed }
    }
  }

  none
}

// Returns whether some numbers within the ranges allow a batch that the chosen ones don't. More
// items never prevent one, so the highest numbers decide.
pub fn open_starts_could_help(draft: Draft, chosen: Balanced, stage: Stage) -> Bool {
  if draft.open_starts.is_empty() { return false }

  var highest = copy chosen
  for index, queue in draft.highest.queues { highest.set_start(index, queue.start) }
  shortfall(highest, stage) is none
}

// Returns how many items the stage has to add to the queue, or take from it, in one go. Even in a
// batch, its own queue only needs enough for one run, which puts that back.
pub fn portion(queue: Queue, stage: Stage, balanced: Balanced, batched: Stage?) -> i128 {
  rate = i128(if stage == queue.consumer { queue.consumes } else { queue.produces })
  if stage == batched and queue.producer != queue.consumer {
    rate * balanced.runs[stage]
  } else {
    rate
  }
}

// Returns the most runs that the stages on its loops can make while `idle` makes none. Those that
// can make all their runs are left out.
//
// This is Bellman and Ford's method. A limit that's passed round a loop only comes back lower if
// that loop stalls, so there are no more passes than stages, however large the numbers are.
fn limits_without(balanced: Balanced, idle: Stage) -> Map<Stage, Count> {
  claim are_limits(result, balanced.pipeline, idle)

  pipeline = balanced.pipeline
  ranks = pipeline.ranks()
  var limits = Map<Stage, Count>(), lowered = Set.of([idle])
  limits[idle] = 0
  while not lowered.is_empty() {
    invariant are_limits(limits, pipeline, idle)

    for producer in replace(edit lowered, Set()) {
      limit = limits.get(producer) else panic("a stage that was lowered has a limit")
      for index in pipeline.queues_at[producer] {
        queue = pipeline.queues[index]
        if queue.producer != producer or ranks[queue.consumer] != ranks[idle] { continue }

        most = supply(queue, limit) / queue.consumes
        if most < (limits.get(queue.consumer) else balanced.runs[queue.consumer]) {
          proof limit_passes_on(pipeline, idle, queue, limit, Int(most))
          limits[queue.consumer] = Int(most)
          lowered.add(queue.consumer)
        }
      }
    }
  }

  limits
}

// Returns all the items that the queue has had, once its producer has made this many runs.
fn supply(queue: Queue, runs: Count) -> i128 { i128(queue.produces) * runs + queue.start }
