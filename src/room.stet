// How many items each queue is allowed to hold, and what a stage needs before it can run.
import ./balance { Balanced }
import ./pipeline { Queue, Stage }
import ./progress { Progress }

// A stage needs items or room in the queue at this position.
pub data Wait { stage: Stage, queue: Size }

pub data Room {
  sizes: List<i128>,           // for each queue
  together: Stage?,            // the stage that needs input and room for all its runs at once
  only_growing: Size? = none,  // if given, no other queue may get more room
}

// Gives each queue the least room that any schedule could need.
pub fn Room.least(balanced: Balanced, together: Stage?) -> Room {
  sizes = balanced.pipeline.queues.map(queue => least_size(queue, balanced, together))
  Room { sizes, together }
}

pub fn Room.unlimited(balanced: Balanced) -> Room {
  Room { sizes: List.filled(balanced.pipeline.queues.size, i128.max_value()), together: none }
}

// Returns how many more items, or how much more room, the stage needs in that queue before it runs.
pub fn Room.shortage(self, progress: Progress, wait: Wait) -> i128 {
  queue = progress.balanced.pipeline.queues[wait.queue]
  held = progress.held(queue)
  items = portion(queue, wait.stage, progress.balanced, @together)
  if wait.stage == queue.consumer { items - held } else { held + items - @sizes[wait.queue] }
}

pub fn Room.lets_run(self, progress: Progress, stage: Stage) -> Bool {
  queues = progress.balanced.pipeline.queues_at[stage]
  progress.runs_left(stage) > 0
    and queues.all(queue => @shortage(progress, Wait { stage, queue }) <= 0)
}

// Returns how many of the runs that the stage has left would fit.
pub fn Room.fitting_runs(self, progress: Progress, stage: Stage) -> Int {
  var times = progress.runs_left(stage)
  for index in progress.balanced.pipeline.queues_at[stage] {
    queue = progress.balanced.pipeline.queues[index]
    if queue.consumer == stage { continue }

    free = @sizes[index] - progress.held(queue)
    if free < i128(times) * queue.produces { times = Int(free / queue.produces) }
  }

  times
}

// A queue's level only moves by multiples of the gcd of its rates. Every schedule takes it to the
// highest such level that's still too low for the consumer, or else above it, and then adds to it.
fn least_size(queue: Queue, balanced: Balanced, together: Stage?) -> i128 {
  adds = portion(queue, queue.producer, balanced, together)
  takes = portion(queue, queue.consumer, balanced, together)

  // A batch moves all of a schedule's items, which is a multiple of the other end's rate.
  unit = if queue.producer == together or queue.consumer == together {
    Int(min(adds, takes))
  } else {
    queue.produces.gcd(queue.consumes)
  }

  highest_short = takes - unit + queue.start % unit
  max(highest_short + adds, queue.start)
}

// Returns how many items the stage has to add to the queue, or take from it, in one go. Even in a
// batch, its own queue only needs enough for one run, which puts that back.
pub fn portion(queue: Queue, stage: Stage, balanced: Balanced, together: Stage?) -> i128 {
  rate = i128(if stage == queue.consumer { queue.consumes } else { queue.produces })
  if stage == together and queue.producer != queue.consumer {
    rate * balanced.runs[stage]
  } else {
    rate
  }
}
