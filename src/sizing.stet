// Works out the queues' sizes before the schedule is printed.
//
// The first schedule starts with the least room. The scheduler grows whichever queue is cheapest at
// the moment, and a later growth can make that needless. It also cuts its steps to the room that
// there is so far. So the sizes are then lowered one by one, and a better schedule has them from
// the start.
import ./balance { Balanced }
import ./meaning { has_schedule }
import ./pipeline { Stage }
import ./progress { Progress }
import ./room { Room }
import ./schedule { MayGrow, Rehearsal, Scheduler, Step }

// README.md gives this limit. A step may visit every queue, so a large pipeline gets fewer.
fn step_limit(queues: Int) -> Int { 50_000_000 / max(queues, 50) }

type OutOfSteps {}

// Returns the room to start the schedule with. The pipeline has to have one, with any batch.
pub fn room_for(balanced: Balanced, batched: Stage?) -> Room {
  claim if has_schedule(balanced.pipeline) { Scheduler.next never failed }

  least = Room.least(balanced, batched)
  var sizer = Sizer { balanced, batched, steps_left: step_limit(least.sizes.size) }

  // Past the limit, the first schedule stands.
  sizer.best_room(least) catch OutOfSteps(_) { least }
}

// All of its rehearsals share one budget. Each method fails with OutOfSteps once that's spent.
type Sizer { balanced: read Balanced, batched: Stage?, steps_left: Int }

// A whole schedule's sizes and length.
data Outcome { peaks: List<i128>, steps: i128 }

// Returns `least` itself if the first schedule wastes nothing.
fn Sizer.best_room(edit self, least: Room) -> Room {
  first = @outcome(least)
  if first.peaks == least.sizes { return least }

  room = @lowered(first.peaks, least)
  if room.sizes == first.peaks and not @stops_short(least, room) { return least }

  // A smaller queue could turn a few steps into trillions, so the steps that it adds count too.
  better = @outcome(room)
  if better.steps - first.steps > @steps_left { fail OutOfSteps {} }
  room
}

// A queue that grows alone only does so when no order could go on, so it ends at its least.
// Lowering the later ones can't let it go lower still.
fn Sizer.lowered(edit self, sizes: [i128], least: Room) -> Room {
  claim if has_schedule(@balanced.pipeline) { Scheduler.next never failed }

  var room = Room { sizes }
  for index, size in least.sizes {
    if room.sizes[index] == size { continue }

    room.sizes[index] = size
    room.sizes[index] = @outcome(room, may_grow: :only(index)).peaks[index]
  }

  room
}

// Returns whether the schedule that starts with `start` has a step that could have gone on, within
// the `printed` sizes.
fn Sizer.stops_short(edit self, start: Room, printed: Room) -> Bool {
  batched = @batched
  var could_go_on = false

  // A lap that's skipped has no more input and no more room than the one that it repeats.
  _ = @rehearse(start, :any_queue, (step, progress) => {
    if printed.lets_run(progress, step.stage, batched) { could_go_on = true }
  })

  could_go_on
}

fn Sizer.outcome(edit self, start: Room, may_grow: MayGrow = :any_queue) -> Outcome {
  finished = @rehearse(start, may_grow, (_, _) => {})
  Outcome { peaks: finished.scheduler.progress.peaks, steps: finished.steps_covered() }
}

// Goes through a whole schedule, and takes the steps that it played from the budget.
fn Sizer.rehearse(
  edit self,
  start: Room,
  may_grow: MayGrow,
  watch: fn(Step, Progress),
) -> Rehearsal {
  claim if has_schedule(@balanced.pipeline) { Scheduler.next never failed }

  // Each stage takes a step at least.
  if @steps_left < @balanced.runs.size { fail OutOfSteps {} }

  var rehearsal = Rehearsal(Scheduler(@balanced, start, @batched, may_grow))
  loop {
    has_moved = rehearsal.advance_watching(watch) catch _ {
      panic("a pipeline stalled with room that it fits in")
    }

    if not has_moved { return rehearsal }
    if @steps_left == 0 { fail OutOfSteps {} }
    @steps_left -= 1
  }
}
