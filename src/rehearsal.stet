// Goes through a schedule whose steps won't be printed, and so can skip its laps.
part of schedule

pub type Rehearsal {
  pub readonly scheduler: Scheduler,
  pub readonly steps_played: Int,  // the work so far, which leaves out the steps that were skipped
  laps: Laps,
}

pub fn Rehearsal.new(take scheduler: Scheduler) -> Rehearsal {
  laps = Laps(scheduler.policy.batched)
  Rehearsal { scheduler, steps_played: 0, laps }
}

// Returns how far into the schedule it has got, counting the steps that were skipped too.
pub fn Rehearsal.steps_covered(self) -> i128 { @laps.steps }

// Plays one step, and skips any laps that follow it. Returns false if the schedule was complete, or
// fails with a Stall. `watch` sees the step as it was just made, before anything is skipped.
pub fn Rehearsal.advance_watching(edit self, watch: fn(Step, Progress)) -> Bool {
  claim @scheduler.progress.balanced == old @scheduler.progress.balanced
  claim if succeeds and not result { has_schedule(@scheduler.progress.balanced.pipeline) }
  claim if fails Stall { queues, .. } {
    every queue in queues { @scheduler.progress.balanced.pipeline.queues.has(queue) }
  }

  growths = @scheduler.policy.growths
  step = @scheduler.next() else return false

  @steps_played += 1
  watch(step, @scheduler.progress)
  if @scheduler.policy.growths != growths { @laps.forget() }
  @laps.after_step(edit @scheduler.progress, @scheduler.policy.room)
  true
}

pub fn Rehearsal.advance(edit self) -> Bool {
  @advance_watching((_, _) => {})
}
