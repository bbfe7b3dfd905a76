// Writes an answer to standard output. The schedule goes out as it's found, since it may be too
// long to hold.
import io
import ./draft { Draft }
import ./layout
import ./meaning { has_schedule }
import ./pipeline { Stage }
import ./printout { Page, Plan, lines_of, order_of }
import ./schedule { Scheduler, Step }
import ./sizing
import ./stall { Stall }
import ./verdict { Runnable }

// Steps are gathered into writes of about this many bytes.
const write_size = 1 << 16

// Prints the plan, and then the numbers that its open starts were given.
pub fn write_answer(draft: Draft, take runnable: Runnable, batched: Stage?) {
  claim if succeeds {
    io.printed() is some(output)
      and printout.is_right_with_starts(output, draft, old runnable.balanced.pipeline, batched)
  }

  section = layout.chosen_starts(draft, runnable.balanced.pipeline)
  write_plan(runnable, batched)
  if not section.is_empty() { io.write_stdout(section) }
}

fn write_plan(take runnable: Runnable, batched: Stage?) {
  claim if succeeds {
    io.printed() is some(output)
      and printout.is_right(output, old runnable.balanced.pipeline, batched)
  }

  // No stall comes to light once printing has begun.
  claim Scheduler.next never failed

  // The runs go out before the sizing, which can take a second.
  balanced = runnable.into_balanced()
  spec solution = balanced
  runs_table = layout.runs_table(balanced)
  io.write_stdout("{runs_table}\nSchedule\n")

  var scheduler = Scheduler(balanced, sizing.room_for(balanced, batched), batched)
  var buffer = Buffer {}
  steps = write_steps(edit scheduler, edit buffer)

  // The sizes are measured on the steps that were printed, so they don't rely on the sizing.
  sizes_table = layout.sizes_table(scheduler.progress)
  buffer.finish("\n{sizes_table}")

  spec plan = Plan { runs: solution.runs, steps, sizes: scheduler.progress.peaks }
  spec page = Page { plan, runs_table: runs_table.bytes, sizes_table: sizes_table.bytes }
  prove plan.is_sound(solution.pipeline)
  prove page.is_laid_out(solution.pipeline)
  prove io.printed() == page.text(solution.pipeline)
}

// Takes a new scheduler through its whole schedule. Returns the steps, for the proof alone.
fn write_steps(edit scheduler: Scheduler, edit buffer: Buffer) -> ProofOnly<List<Step>> {
  proved require scheduler.progress.order.size == 0 and buffer.unwritten.is_empty()
  proved require has_schedule(scheduler.progress.balanced.pipeline)

  claim Scheduler.next never failed
  claim if succeeds {
    has_given(scheduler, old scheduler, result) and scheduler.progress.is_finished()
  }

  claim if succeeds {
    io.printed() is some(output)
      and output + buffer.unwritten.bytes == lines_of(result, scheduler.progress.balanced.pipeline)
  }

  var steps: ProofOnly<List<Step>> = proof_only([])
  loop {
    invariant has_given(scheduler, old scheduler, steps)
    invariant io.printed() is some(output)
      and output + buffer.unwritten.bytes == lines_of(steps, scheduler.progress.balanced.pipeline)

    next = scheduler.next() catch Stall(_) {
      panic("a stall wasn't found by the check of the loops")
    }

    step = next else return steps
    buffer.add(layout.step_line(scheduler.progress.balanced.pipeline, step))
    steps = proof_only(steps + [step])
  }
}

// These steps are all the runs that the scheduler has made since it was `new`.
spec fn has_given(scheduler: Scheduler, new: Scheduler, steps: [Step]) -> Bool {
  balanced = new.progress.balanced
  scheduler.progress.balanced == balanced
    and scheduler.batched() == new.batched()
    and scheduler.progress.order == order_of(steps)
    and printout.keeps_together(steps, balanced.runs, new.batched())
    and every step in steps {
      step.stage < balanced.pipeline.names.size and step.times >= 1
    }
}

// This stands in for `io.with_stdout`, because a proof can't follow a loop inside that.
type Buffer { unwritten: Text = "" }

fn Buffer.add(edit self, text: Str) {
  @unwritten.add(text)
  if @unwritten.size >= write_size {
    io.write_stdout(@unwritten)
    @unwritten.clear()
  }
}

fn Buffer.finish(take self, ending: Str) { io.write_stdout("{@unwritten}{ending}") }
