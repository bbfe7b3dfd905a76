// Chooses the order of the runs.
//
// Each queue is allowed some room. A stage that lacks input or room waits for the stage at the
// other end of that queue, which may wait for another, and the first one that's free runs. If the
// waits lead back to an earlier stage, that's a deadlock. If one of its waits is for room, that
// queue is given more. If they're all for input, a loop has stalled. This is Parks's method for
// process networks.
//
// A batched stage waits until it has input and room for all of its runs.
part rehearsal

import ./balance { Balanced }
import ./batch { portion }
import ./laps { Laps }
import ./meaning { has_schedule, level, then_run }
import ./pipeline { Queue, Stage }
import ./progress { Progress }
import ./room { Room, Wait }
import ./stall { Stall }

// A stage runs this many times in a row.
pub data Step { stage: Stage, times: Int }

// The queues that may be given more room than they start with.
pub type MayGrow = any_queue | only(Size)

// Gives out a schedule a step at a time, since a few lines of input can call for billions.
pub type Scheduler { pub readonly progress: Progress, policy: Policy }

pub spec fn Scheduler.batched(self) -> Stage? { @policy.batched }

// Starts with this much room. The batched stage's runs make one step, so its loops have to allow
// it.
pub fn Scheduler.new(
  take balanced: Balanced,
  take room: Room,
  batched: Stage?,
  may_grow: MayGrow = :any_queue,
) -> Scheduler {
  claim result.progress.balanced == balanced and result.progress.order.size == 0
  claim result.batched() == batched

  policy = Policy(balanced, room, batched, may_grow)
  Scheduler { progress: Progress(balanced), policy }
}

// With no limit on room, each stage runs as far ahead as it can, which usually takes fewer steps.
pub fn Scheduler.with_any_room(take balanced: Balanced) -> Scheduler {
  claim result.progress.balanced == balanced

  Scheduler(balanced, Room.unlimited(balanced), batched: none)
}

// Returns none when the schedule is complete. Fails with a Stall.
pub fn Scheduler.next(edit self) -> Step? {
  claim @progress.balanced == old @progress.balanced and @batched() == old @batched()

  claim if fails Stall { queues, .. } {
    every queue in queues { @progress.balanced.pipeline.queues.has(queue) }
  }

  // It never gives up on a pipeline that has a schedule.
  claim if has_schedule(@progress.balanced.pipeline) { succeeds }

  // The steps that are given out are exactly the runs that Progress's claims are about.
  claim if succeeds and result is some(step) {
    step.times >= 1 and @progress.order == then_run(old @progress.order, step.stage, step.times)
  }

  claim if succeeds and result is some(step) and step.stage == @batched() {
    step.times == @progress.balanced.runs[step.stage]
  }

  // At the end, each stage has had its runs, and each queue holds what it started with.
  claim if succeeds and result is none {
    @progress.order == old @progress.order
      and every stage, runs in @progress.balanced.runs { @progress.order.count_of(stage) == runs }
      and every queue in @progress.balanced.pipeline.queues {
        level(queue, @progress.order) == queue.start
      }
  }

  stage = @policy.free_stage(@progress) else {
    if not @progress.is_finished() { panic("the schedule ended early") }
    return none
  }

  var times = 0
  loop {
    invariant times >= 0 and @progress.order == then_run(old @progress.order, stage, times)

    ran = @progress.run(stage, @policy.room.fitting_runs(@progress, stage))
    if ran == 0 { panic("a stage was chosen that couldn't run") }
    proof runs_add_up(old @progress.order, stage, times, ran)
    times += ran
    @policy.cleared[stage] = 0

    // It's chosen again if one of its queues has just been given more room.
    if @policy.free_stage(@progress) == stage { continue }

    if stage == @policy.batched and times != @progress.balanced.runs[stage] {
      panic("a batch was split")
    }

    return Step { stage, times }
  }
}

proof fn runs_add_up(order: [Stage], stage: Stage, first: Int, more: Int) {
  require first >= 0, more >= 0
  claim then_run(then_run(order, stage, first), stage, more) == then_run(order, stage, first + more)

  if more > 0 { runs_add_up(order, stage, first, more - 1) }
}

// Laps relies on its choices depending only on the stages that are finished and on what each lacks.
type Policy {
  room: Room,
  batched: Stage?,
  may_grow: MayGrow,
  goals: List<Stage>,       // the stages to finish, last first
  waits: List<Wait>,        // each waits for the stage of the next
  waiting_at: List<Size?>,  // for each stage, its position in `waits`
  // For each stage, how many of its queues are known not to block it. Only its own run undoes that.
  cleared: List<Size>,
  growths: Int = 0,  // how often a queue has been given more room
}

// Downstream stages are finished first, so that items are pulled through and don't sit in queues.
fn Policy.new(balanced: Balanced, take room: Room, batched: Stage?, may_grow: MayGrow) -> Policy {
  count = balanced.runs.size
  Policy {
    room,
    batched,
    may_grow,
    goals: balanced.pipeline.upstream_first(),
    waits: [],
    waiting_at: List.filled(count, none),
    cleared: List.filled(count, Size(0)),
  }
}

// Returns a stage that has input and room for a run, or none if every stage is finished.
fn Policy.free_stage(edit self, progress: Progress) -> Stage? {
  var stage = try @awaited_stage(progress)
  loop {
    if @waiting_at[stage] is some(position) {
      @break_deadlock(progress, position)
      stage = try @awaited_stage(progress)
      continue
    }

    wait = @first_wait(progress, stage) else return stage
    @waiting_at[stage] = @waits.size
    @waits.push(wait)
    stage = queue_of(progress, wait).across_from(stage)
  }
}

// Returns the stage that the last wait is for, or the next goal if nothing is waiting.
fn Policy.awaited_stage(edit self, progress: Progress) -> Stage? {
  while @waits.last() is some(wait) {
    if @room.shortage(progress, wait, @batched) > 0 {
      return queue_of(progress, wait).across_from(wait.stage)
    }

    @end_waits_from(@waits.size - 1)
  }

  while @goals.last() is some(goal) and progress.runs_left(goal) == 0 { _ = @goals.pop() }
  @goals.last()
}

fn Policy.first_wait(edit self, progress: Progress, stage: Stage) -> Wait? {
  queues = progress.balanced.pipeline.queues_at[stage]
  while @cleared[stage] < queues.size {
    wait = Wait { stage, queue: queues[@cleared[stage]] }
    if @room.shortage(progress, wait, @batched) > 0 { return wait }
    @cleared[stage] += 1
  }

  none
}

// The waits from `first` on form a deadlock. Gives more room to the full queue among them that
// needs the least, or fails with a Stall if there's none.
fn Policy.break_deadlock(edit self, progress: Progress, first: Size) {
  claim if fails { not has_schedule(progress.balanced.pipeline) }

  deadlock = copy @waits[first..]
  growths = List.filled_by(deadlock.size, at => {
    @growth(progress, deadlock[at], deadlock[(at + deadlock.size - 1) % deadlock.size])
  })

  cheapest = growths.filter_map(growth => growth).min() else {
    found = Stall(deadlock.reversed().map(wait => queue_of(progress, wait)), progress.done)
    proof stall.rules_out_a_schedule(found, progress.balanced.pipeline)
    fail found
  }

  at = growths.find(cheapest) else panic("the least growth is one of them")
  @room.sizes[deadlock[at].queue] += cheapest
  @growths += 1
  @end_waits_from(first + at)
}

// Returns the room to add for `wait`'s stage to run until `waiter`, which waits for that stage, is
// satisfied. Returns none if the wait is for input, or its queue may not grow.
fn Policy.growth(self, progress: Progress, wait: Wait, waiter: Wait) -> i128? {
  full = queue_of(progress, wait)
  if wait.stage == full.consumer { return none }
  if @may_grow is :only(index) and index != wait.queue { return none }

  rate = portion(queue_of(progress, waiter), wait.stage, progress.balanced, @batched)
  runs = (@room.shortage(progress, waiter, @batched) + rate - 1) / rate
  @room.shortage(progress, wait, @batched) + (runs - 1) * full.produces
}

fn Policy.end_waits_from(edit self, first: Size) {
  for wait in @waits[first..] { @waiting_at[wait.stage] = none }
  @waits.truncate(first)
}

fn queue_of(progress: Progress, wait: Wait) -> Queue {
  progress.balanced.pipeline.queues[wait.queue]
}
