// How many items each queue is allowed to hold, and what a stage lacks within that room.
import ./balance { Balanced }
import ./batch { portion }
import ./pipeline { Queue, Stage }
import ./progress { Progress }

// A stage needs items or room in the queue at this position.
pub data Wait { stage: Stage, queue: Size }

pub data Room { sizes: List<i128> }  // for each queue

// Gives each queue the least room that any schedule could need.
pub fn Room.least(balanced: Balanced, batched: Stage?) -> Room {
  sizes = balanced.pipeline.queues.map(queue => least_size(queue, balanced, batched))
  Room { sizes }
}

pub fn Room.unlimited(balanced: Balanced) -> Room {
  Room { sizes: List.filled(balanced.pipeline.queues.size, i128.max_value()) }
}

// Returns how many more items, or how much more room, the stage needs in that queue before it runs.
pub fn Room.shortage(self, progress: Progress, wait: Wait, batched: Stage?) -> i128 {
  queue = progress.balanced.pipeline.queues[wait.queue]
  held = progress.held(queue)
  items = portion(queue, wait.stage, progress.balanced, batched)
  if wait.stage == queue.consumer { items - held } else { held + items - @sizes[wait.queue] }
}

pub fn Room.lets_run(self, progress: Progress, stage: Stage, batched: Stage?) -> Bool {
  queues = progress.balanced.pipeline.queues_at[stage]
  progress.runs_left(stage) > 0
    and queues.all(queue => @shortage(progress, Wait { stage, queue }, batched) <= 0)
}

// Returns how many of the runs that the stage has left would fit.
pub fn Room.fitting_runs(self, progress: Progress, stage: Stage) -> Int {
  var times = progress.runs_left(stage)
  for index in progress.balanced.pipeline.queues_at[stage] {
    queue = progress.balanced.pipeline.queues[index]
    if queue.consumer == stage { continue }

    free = @sizes[index] - progress.held(queue)
    if free < i128(times) * queue.produces { times = Int(free / queue.produces) }
  }

  times
}

// A queue's level only moves by multiples of the gcd of its rates. Every schedule takes it to the
// highest such level that's still too low for the consumer, or else above it, and then adds to it.
fn least_size(queue: Queue, balanced: Balanced, batched: Stage?) -> i128 {
  adds = portion(queue, queue.producer, balanced, batched)
  takes = portion(queue, queue.consumer, balanced, batched)

  // A batch moves all of a schedule's items, which is a multiple of the other end's rate.
  unit = if queue.producer == batched or queue.consumer == batched {
    Int(min(adds, takes))
  } else {
    queue.produces.gcd(queue.consumes)
  }

  highest_short = takes - unit + queue.start % unit
  max(highest_short + adds, queue.start)
}
