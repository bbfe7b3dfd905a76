// Works out the queues' sizes before the schedule is printed.
//
// The scheduler grows whichever queue is cheapest at the moment, and a later growth can make that
// needless. It also cuts its steps to the room that there is so far. So its schedule is only a
// first try. The sizes are then lowered one by one, and the schedule that's printed has them from
// the start.
import ./balance { Balanced }
import ./pipeline { Stage }
import ./room { Room }
import ./schedule { Rehearsal, Scheduler }

// README.md gives this limit. A step may visit every queue, so a large pipeline gets fewer.
fn step_limit(queues: Int) -> Int { 50_000_000 / max(queues, 50) }

// Returns the room to start the schedule with. The pipeline has to have one, with any batch.
pub fn room_for(balanced: Balanced, batched: Stage?) -> Room {
  least = Room.least(balanced, batched)
  sizes = better_sizes(balanced, batched, least, step_limit(least.sizes.size)) else return least
  Room { sizes }
}

// Returns none if the first try should stand, since it's already good or the limit was reached.
fn better_sizes(balanced: Balanced, batched: Stage?, least: Room, limit: Int) -> List<i128>? {
  var budget = limit
  first = try rehearse(Scheduler(balanced, least, batched), edit budget)
  if first.peaks == least.sizes { return none }

  var room = Room { sizes: first.peaks }

  // A queue that grows alone only does so when no order could go on, so it ends at its least.
  // Lowering the later ones can't let it go lower still.
  for index, size in least.sizes {
    if room.sizes[index] == size { continue }

    var trial = copy room
    trial.sizes[index] = size
    scheduler = Scheduler(balanced, trial, batched, may_grow: :only(index))
    room.sizes[index] = (try rehearse(scheduler, edit budget)).peaks[index]
  }

  if room.sizes == first.peaks {
    again = try rehearse(Scheduler(balanced, least, batched), edit budget, printed: (room, batched))
    if not again.stops_short { return none }
  }

  // A smaller queue could turn a few steps into trillions, so the steps that it adds count too.
  better = try rehearse(Scheduler(balanced, room, batched), edit budget)
  if better.steps - first.steps > budget { none } else { room.sizes }
}

data Outcome {
  peaks: List<i128>,
  steps: i128,
  stops_short: Bool,  // whether some step could have gone on, within the sizes to be printed
}

// Goes through a schedule without printing it. Returns none if it takes more steps than the budget,
// of which skipped steps take nothing.
fn rehearse(
  take scheduler: Scheduler,
  edit budget: Int,
  printed: (Room, Stage?)? = none,
) -> Outcome? {
  if budget < scheduler.progress.balanced.runs.size { return none }

  var rehearsal = Rehearsal(scheduler), stops_short = false
  loop {
    // A lap that's skipped has no more input and no more room than the one that it repeats.
    has_moved = rehearsal.advance_watching((step, progress) => {
      if printed is some((room, batched)) and room.lets_run(progress, step.stage, batched) {
        stops_short = true
      }
    }) catch _ {
      panic("a pipeline stalled with room that it fits in")
    }

    if not has_moved { break }
    if budget == 0 { return none }
    budget -= 1
  }

  peaks = rehearsal.scheduler.progress.peaks
  Outcome { peaks, steps: rehearsal.steps_covered(), stops_short }
}
