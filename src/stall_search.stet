// Decides whether a loop stalls, and which one to report. Every function here takes a pipeline
// whose queues are all on loops.
//
// There are three searches, since each is quick where the others can take hours.
//
// 1. The scheduler rehearses a schedule. It always ends with an answer, and skips laps. But it
//    stays with one stage's needs until they're met, so a long loop can keep it from the others.
// 2. src/rounds.stet gives every stage a turn. It finds a stall that a few runs reach, whatever
//    lies beside it, but it never shows that there's none.
// 3. src/each_loop.stet tries each loop by itself. It answers either way where fast loops have no
//    laps to skip, but there can be too many loops to try.
//
// The scheduler leads. Each time that the steps it has played have doubled, the other two start
// afresh, in that order, on a fraction of its work. So they add little where they don't help.
import ./balance { Balanced }
import ./each_loop
import ./meaning { has_schedule }
import ./rounds
import ./schedule { Rehearsal, Scheduler }
import ./stall { Stall }

// A round visits every stage and queue, and it takes this many steps to earn each visit.
const steps_per_round_visit = 8

// It takes this many steps to earn a visit to one queue of a single loop.
const steps_per_loop_visit = 4

// These limit the work of choosing which loop to report, once it's known that one stalls. Each is
// about a second's worth. See `stall_to_report`.
const most_steps_to_choose = 10_000_000
const most_round_visits_to_choose = 10_000_000

// The budget of `finishes_soon`.
const brief_steps_per_stage = 8

// For the verdict. If several loops stall, a report of any would be true. But it's the one that the
// user goes and mends, and it shouldn't depend on a shortcut that's only there for speed. So this
// returns the stall that the scheduler and the rounds would meet first, if they skipped nothing.
// Where telling which that is would take long, it settles for the one that it knows.
pub fn stall_to_report(take loops: Balanced) -> Stall? {
  claim is_true_of(result, old loops)

  var search = Search(loops)
  loop {
    found = try search.next_stall()
    match found.by {
      :rounds => return found.stall
      // The other two searches may yet meet a different stall.
      :each_loop if search.rehearsal.steps_played < most_steps_to_choose => {}
      :each_loop | :scheduler => return search.stall_in_skipped_rounds() else found.stall
    }
  }
}

// For trying a number for an open start. Nobody sees this stall, so the first to turn up will do.
pub fn any_stall(take loops: Balanced) -> Stall? {
  claim is_true_of(result, old loops)

  var search = Search(loops)
  (try search.next_stall()).stall
}

// For a number that may be far too low, and so take trillions of steps to stall. It gives the
// scheduler alone a few steps for each stage. If that returns false, there may still be a schedule.
pub fn finishes_soon(take loops: Balanced) -> Bool {
  most_steps = brief_steps_per_stage * loops.runs.size
  var scheduler = Scheduler.with_any_room(loops)
  for _ in 0..most_steps {
    step = scheduler.next() catch _ { return false }
    if step is none { return true }
  }

  false
}

// A stall is made of the pipeline's own queues, and none is only returned if there's a schedule.
pub spec fn is_true_of(answer: Stall?, loops: Balanced) -> Bool {
  found = answer else return has_schedule(loops.pipeline)
  every queue in found.queues { loops.pipeline.queues.has(queue) }
}

type Search {
  rehearsal: Rehearsal,
  checkpoint: Int,  // the other two searches run when this many steps have been played
}

type Finder = scheduler | rounds | each_loop

data Found { stall: Stall, by: Finder }

fn Search.new(take loops: Balanced) -> Search {
  checkpoint = steps_per_round(loops)
  Search { rehearsal: Rehearsal(Scheduler.with_any_room(loops)), checkpoint }
}

fn steps_per_round(loops: Balanced) -> Int { steps_per_round_visit * loops.pipeline.size() }

// Goes on until one of the three searches meets a stall. Returns none if there's a schedule.
fn Search.next_stall(edit self) -> Found? {
  claim @rehearsal.scheduler.progress.balanced == old @rehearsal.scheduler.progress.balanced
  claim is_true_of(result?.stall, @rehearsal.scheduler.progress.balanced)

  loop {
    has_moved = @rehearsal.advance() catch stall { return Found { stall, by: :scheduler } }
    if not has_moved { return none }

    steps = @rehearsal.steps_played
    if steps < @checkpoint { continue }
    @checkpoint *= 2

    loops = @rehearsal.scheduler.progress.balanced
    if rounds.stall_within(loops, steps / steps_per_round(loops)) is some(stall) {
      return Found { stall, by: :rounds }
    }

    match each_loop.search(loops, steps / steps_per_loop_visit) {
      :clear => return none
      :stalled(stall) => return Found { stall, by: :each_loop }
      :gave_up => {}
    }
  }
}

// Had the skipped steps been played, they would have earned rounds too. Returns the stall that
// those rounds would have met by now.
fn Search.stall_in_skipped_rounds(self) -> Stall? {
  loops = @rehearsal.scheduler.progress.balanced
  earned = Int(@rehearsal.steps_covered() / steps_per_round(loops))
  affordable = most_round_visits_to_choose / loops.pipeline.size()
  rounds.stall_within(loops, earned, most_played: affordable)
}
