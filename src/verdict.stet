// Decides whether a pipeline has a schedule, before any of one is printed.
part proofs/verdict

import ./balance { Balanced, Runs }
import ./meaning {
  Order, RunCounts, has_schedule, is_schedule, is_solution, needs_too_many_runs, never_starves,
  rates_match, solves,
}
import ./pipeline { Pipeline }
import ./proofs/loops { loops_decide }
import ./proofs/schedules
import ./rates { Mismatch }
import ./stall { Stall }
import ./stall_search

// A pipeline that can be scheduled. Only one of these can be printed.
pub type Runnable { pub readonly balanced: Balanced }
  claim has_schedule(@balanced.pipeline)

pub fn Runnable.into_balanced(take self) -> Balanced { @balanced }

pub type Verdict = runnable(Runnable) | mismatched(Mismatch) | stalled(Stall) | too_many_runs

pub fn judge(pipeline: Pipeline) -> Verdict {
  claim if result is :runnable(found) {
    found.balanced.pipeline == pipeline and has_schedule(pipeline)
  }

  // A mismatch is only reported if no numbers of runs, however large, balance the queues.
  claim if result is :mismatched(_) {
    every counts: RunCounts { not solves(pipeline.queues, counts.runs) }
  }

  // Runs are only called too many if the rates balance, and no solution fits in an Int.
  claim if result is :too_many_runs { rates_match(pipeline) and needs_too_many_runs(pipeline) }

  // A stall is only reported if the rates balance, and no order could keep its stages running.
  claim if result is :stalled(_) {
    any runs: List<Runs> { solves(pipeline.queues, runs) }
  }

  claim if result is :stalled(found) {
    every order: Order {
      if every queue in pipeline.queues { never_starves(queue, order.stages) } {
        every queue in found.queues {
          order.stages.count_of(queue.consumer) <= found.done[queue.consumer]
        }
      }
    }
  }

  // Nobody is told to mend a pipeline that would have worked.
  claim if result is :mismatched(_) | :stalled(_) { not has_schedule(pipeline) }

  balanced = balance.solve(pipeline) catch fault {
    proof schedule_needs_matching_rates(pipeline)
    return match fault {
      Mismatch(found) => :mismatched(found)
      balance.TooManyRuns(_) => :too_many_runs
    }
  }

  found = find_stall(balanced) else return :runnable(Runnable { balanced })
  prove every order: Order {
    if every queue in pipeline.queues { never_starves(queue, order.stages) } {
      every queue in found.queues {
        order.stages.count_of(queue.consumer) <= found.done[queue.consumer]
      }
    }
  } by {
    stall.no_order_gets_further(found, order.stages)
  }

  proof stall.rules_out_a_schedule(found, pipeline)
  :stalled(found)
}

// Only a loop can stall, and one that gets through its own shortest schedule can repeat it forever.
// That can be far shorter than the whole pipeline's.
fn find_stall(balanced: Balanced) -> Stall? {
  claim if result is some(found) {
    every queue in found.queues { balanced.pipeline.queues.has(queue) }
  }

  claim if result is none { has_schedule(balanced.pipeline) }
  claim balance.solve never failed

  ranks = balanced.pipeline.ranks()
  only_loops = balanced.pipeline.only_loops(ranks)
  spec whole = RunCounts { runs: balanced.runs }
  prove is_solution(only_loops, whole.runs) and not meaning.has_too_many(whole.runs)
  loops = balance.solve(only_loops) catch _ {
    panic("a part of a balanced pipeline couldn't be balanced")
  }

  if stall_search.stall_to_report(loops) is some(found) { return found }

  prove every order: Order {
    if is_schedule(only_loops, order.stages) { has_schedule(balanced.pipeline) }
  } by {
    loops_decide(balanced, ranks, only_loops, order.stages)
  }

  none
}
