// The state of a pipeline partway through a schedule. Every run goes through here, so whatever
// order a scheduler picks, it can't starve a stage, run one too often or miss a queue's peak.
part proofs/progress

import ./balance { Balanced }
import ./meaning { level, never_overfills, never_starves, reaches, then_run }
import ./pipeline { Count, Pipeline, Queue, Stage }
import ./proofs/schedules { repeated }

// An earlier point in the order, and how often each stage had run by then.
pub type Mark { done: List<Count>, order: ProofOnly<List<Stage>> }

pub type Progress {
  pub readonly balanced: Balanced,
  pub readonly done: List<Count>,              // how often each stage has run
  pub readonly peaks: List<i128>,              // the most that each queue has held
  pub readonly order: ProofOnly<List<Stage>>,  // every run so far
  pub readonly marks: List<Mark>,
}
  claim @done.size == @balanced.runs.size and @peaks.size == @balanced.pipeline.queues.size
  claim every stage, runs in @done {
    runs == @order.count_of(stage) and runs <= @balanced.runs[stage]
  }
  claim every queue in @balanced.pipeline.queues { never_starves(queue, @order) }
  claim every index, queue in @balanced.pipeline.queues {
    never_overfills(queue, @order, @peaks[index])
  }
  claim every index, queue in @balanced.pipeline.queues { reaches(queue, @order, @peaks[index]) }
  claim every mark in @marks { is_on_the_way(mark, @order, @done.size) }

pub fn Progress.new(take balanced: Balanced) -> Progress {
  claim result.balanced == balanced and result.order.size == 0

  done = List.filled(balanced.runs.size, Count(0))
  peaks = balanced.pipeline.queues.map(queue => i128(queue.start))
  Progress { balanced, done, peaks, order: proof_only([]), marks: [] }
}

pub fn Progress.held(self, queue: Queue) -> i128 { queue.held_after(@done) }

pub fn Progress.runs_left(self, stage: Stage) -> Int { @balanced.runs[stage] - @done[stage] }

pub fn Progress.is_finished(self) -> Bool {
  claim result == every stage, runs in @balanced.runs { @order.count_of(stage) == runs }
  claim if result {
    every queue in @balanced.pipeline.queues { level(queue, @order) == queue.start }
  }

  @done == @balanced.runs
}

// Runs the stage `wanted` times, or fewer if its input or its share of the schedule runs out.
// Returns how many times it ran.
pub fn Progress.run(edit self, stage: Stage, wanted: Int) -> Int {
  require wanted >= 0
  claim 0 <= result <= wanted and @order == then_run(old @order, stage, result)
  claim @balanced == old @balanced

  times = @runs_with_input(stage, min(wanted, @runs_left(stage)))
  @done[stage] += times
  @order = proof_only(then_run(@order, stage, times))
  raise_peaks(edit @peaks, @balanced.pipeline, @done, stage)

  prove every other, runs in @done { runs == @order.count_of(other) } by {
    counts_after(old @order, stage, times, other)
  }

  prove every queue in @balanced.pipeline.queues { never_starves(queue, @order) } by {
    runs_are_fed(queue, old @order, stage, times)
  }

  prove every index, queue in @balanced.pipeline.queues {
    never_overfills(queue, @order, @peaks[index])
  } by {
    level_is_held(queue, @order, @done)
    runs_fit(queue, old @order, stage, times, @peaks[index])
  }

  prove every index, queue in @balanced.pipeline.queues {
    reaches(queue, @order, @peaks[index])
  } by {
    runs_reach(queue, old @order, stage, times, @peaks[index])
  }

  times
}

// Marks this point, in place of the mark at `index` or else after the last.
pub fn Progress.set_mark(edit self, index: Size) {
  claim @balanced == old @balanced

  mark = Mark { done: @done, order: @order }
  if index == @marks.size { @marks.push(mark) } else { @marks[index] = mark }
}

pub fn Progress.runs_since(self, mark: Mark, stage: Stage) -> Int {
  @done[stage] - mark.done[stage]
}

pub fn Progress.gain_since(self, mark: Mark, queue: Queue) -> i128 {
  @held(queue) - queue.held_after(mark.done)
}

// Makes the runs since the mark at `index` again, `times` times over.
pub fn Progress.repeat_lap(edit self, index: Size, times: Int) {
  require times >= 0
  claim @balanced == old @balanced

  mark = @marks[index]
  if not @can_repeat(mark, times) { panic("runs were skipped that couldn't have been made") }

  done = List.filled_by(@done.size, stage => Count(@done[stage] + times * @runs_since(mark, stage)))
  peaks = List.filled_by(@peaks.size, at => {
    max(@peaks[at], @balanced.pipeline.queues[at].held_after(done))
  })

  spec lap = @order[mark.order.size..]
  prove @order == mark.order + lap
  prove every stage in 0..done.size { lap.count_of(stage) == @runs_since(mark, stage) }
  prove every queue in @balanced.pipeline.queues { allows_laps(queue, @order, lap, times) } by {
    level_is_held(queue, @order, @done)
    level_is_held(queue, mark.order, mark.done)
    prove gain_in(queue, lap) == @gain_since(mark, queue)
  }

  @peaks = peaks
  @done = done
  @order = proof_only(@order + repeated(lap, times))

  prove every stage, runs in @done { runs == @order.count_of(stage) } by {
    counts_after_laps(old @order, lap, times, stage)
  }

  prove every at, queue in @balanced.pipeline.queues {
    never_starves(queue, @order)
      and never_overfills(queue, @order, @peaks[at])
      and reaches(queue, @order, @peaks[at])
  } by {
    level_is_held(queue, @order, @done)
    level_after_laps(queue, old @order, lap, times)
    laps_are_safe(queue, mark.order, lap, times, @peaks[at])
    more_runs_reach(queue, old @order, repeated(lap, times), @peaks[at])
  }
}

// The runs fit in each stage's share. They leave each queue as it was, or only add to it, or only
// take items that it has.
fn Progress.can_repeat(self, mark: Mark, times: Int) -> Bool {
  (every stage in 0..@done.size { i128(times) * @runs_since(mark, stage) <= @runs_left(stage) })
    and @balanced.pipeline.queues.all(queue => {
      gain = @gain_since(mark, queue)
      gain == 0
        or @runs_since(mark, queue.consumer) == 0
        or (@runs_since(mark, queue.producer) == 0 and @held(queue) + times * gain >= 0)
    })
}

// Brings the peaks of the stage's queues up to date.
fn raise_peaks(edit peaks: List<i128>, pipeline: Pipeline, done: [Count], stage: Stage) {
  require peaks.size == pipeline.queues.size, done.size == pipeline.names.size

  claim peaks.size == (old peaks).size
  claim every index, peak in old peaks { peaks[index] >= peak }
  claim every index, peak in old peaks {
    peaks[index] == peak or peaks[index] == pipeline.queues[index].held_after(done)
  }

  claim every index in pipeline.queues_at[stage] {
    peaks[index] >= pipeline.queues[index].held_after(done)
  }

  for index in pipeline.queues_at[stage] {
    peaks[index] = max(peaks[index], pipeline.queues[index].held_after(done))
  }
}

// A queue that holds `held` lets the stage run `times` times in a row.
spec fn has_input(queue: Queue, held: Int, stage: Stage, times: Int) -> Bool {
  if stage != queue.consumer or times == 0 { return true }
  held >= if stage == queue.producer { Int(queue.consumes) } else { times * queue.consumes }
}

// Returns how many runs in a row the stage has input for, up to `most`.
fn Progress.runs_with_input(self, stage: Stage, most: Int) -> Int {
  require most >= 0
  claim 0 <= result <= most
  claim every queue in @balanced.pipeline.queues {
    has_input(queue, level(queue, @order), stage, result)
  }

  pipeline = @balanced.pipeline
  var times = most
  for at, index in pipeline.queues_at[stage] {
    invariant 0 <= times <= most
    invariant every earlier in pipeline.queues_at[stage][..at] {
      has_input(pipeline.queues[earlier], level(pipeline.queues[earlier], @order), stage, times)
    }

    queue = pipeline.queues[index]
    if queue.consumer != stage { continue }

    proof never_negative(queue, @order)
    available = @held(queue) / queue.consumes

    // A stage puts back what it takes from its own queue, so one run's worth lasts forever.
    if queue.producer == stage and available > 0 { continue }
    if available < times { times = Int(available) }
  }

  times
}
