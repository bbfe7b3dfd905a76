// The state of a pipeline partway through a schedule. Every run goes through here, so whatever
// order a scheduler picks, it can't starve a stage, run one too often or miss a queue's peak.
import ./balance { Balanced }
import ./pipeline { Count, Queue, Stage }

pub type Progress {
  pub readonly balanced: Balanced,
  pub readonly done: List<Count>,  // how often each stage has run
  pub readonly peaks: List<i128>,  // the most that each queue has held
}

pub fn Progress.new(take balanced: Balanced) -> Progress {
  done = List.filled(balanced.runs.size, Count(0))
  peaks = balanced.pipeline.queues.map(queue => i128(queue.start))
  Progress { balanced, done, peaks }
}

pub fn Progress.held(self, queue: Queue) -> i128 { queue.held_after(@done) }

pub fn Progress.runs_left(self, stage: Stage) -> Int { @balanced.runs[stage] - @done[stage] }

pub fn Progress.is_finished(self) -> Bool { @done == @balanced.runs }

// Runs the stage `wanted` times, or fewer if its input or its share of the schedule runs out.
// Returns how many times it ran.
pub fn Progress.run(edit self, stage: Stage, wanted: Int) -> Int {
  require wanted >= 0

  times = @runs_with_input(stage, min(wanted, @runs_left(stage)))
  @done[stage] += times
  for index in @balanced.pipeline.queues_at[stage] {
    @peaks[index] = max(@peaks[index], @held(@balanced.pipeline.queues[index]))
  }

  times
}

// Returns how many runs in a row the stage has input for, up to `most`.
fn Progress.runs_with_input(self, stage: Stage, most: Int) -> Int {
  var times = most
  for index in @balanced.pipeline.queues_at[stage] {
    queue = @balanced.pipeline.queues[index]
    if queue.consumer != stage { continue }

    available = @held(queue) / queue.consumes

    // A stage puts back what it takes from its own queue, so one run's worth lasts forever.
    if queue.producer == stage and available > 0 { continue }
    if available < times { times = Int(available) }
  }

  times
}
