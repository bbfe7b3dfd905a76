// Decides whether a pipeline has a schedule, before any of one is printed.
import ./balance { Balanced }
import ./pipeline { Pipeline }
import ./rates { Mismatch }
import ./schedule { Scheduler }
import ./stall { Stall }

pub type Verdict = runnable(Balanced) | mismatched(Mismatch) | stalled(Stall) | too_many_runs

pub fn judge(pipeline: Pipeline) -> Verdict {
  balanced = balance.solve(pipeline) catch fault {
    return match fault {
      Mismatch(found) => :mismatched(found)
      balance.TooManyRuns(_) => :too_many_runs
    }
  }

  if find_stall(pipeline) is some(found) { :stalled(found) } else { :runnable(balanced) }
}

// Only a loop can stall, and one that gets through its own shortest schedule can repeat it forever.
// That can be far shorter than the whole pipeline's.
fn find_stall(pipeline: Pipeline) -> Stall? {
  loops = balance.solve(pipeline.only_loops()) catch _ {
    panic("a part of a balanced pipeline couldn't be balanced")
  }

  var scheduler = Scheduler.with_any_room(loops)
  loop {
    step = scheduler.next() catch found { return found.from_first_line() }
    if step is none { return none }
  }
}
