// Looks for a stall in each loop by itself, since a pipeline only stalls if one of its loops does.
// src/stall_search.stet says when, and why.
//
// A loop is never held to the pace of another, so its items go round no more often than its slowest
// stage runs. But there can be exponentially many loops, so the search has a budget.
part proofs/each_loop

import ./balance { Balanced }
import ./divisors
import ./meaning { RunCounts, balances, has_schedule }
import ./pipeline { Count, Queue, Stage }
import ./proofs/jams { is_jam, is_short, jams_decide }
import ./stall { Stall }

pub type Finding = clear | stalled(Stall) | gave_up

// The search recurses for each queue of a loop.
const longest_loop = 1000

// The budget is in visits to a queue.
pub fn search(balanced: Balanced, budget: Int) -> Finding {
  claim if result is :clear { has_schedule(balanced.pipeline) }
  claim if result is :stalled(found) {
    every queue in found.queues { balanced.pipeline.queues.has(queue) }
  }

  var left = budget
  for stage in 0..balanced.runs.size {
    // No jam holds up an earlier stage, so the search can stop wherever it reaches one.
    invariant finish_in_every_jam(balanced, stage)

    finding = search_upstream(balanced, stage, stage, [], edit left)
    if finding is not :clear { return finding }
  }

  proof jams_decide(balanced)
  :clear
}

// Tries each loop that lies upstream of `stage`, or goes on from it along the path. The first
// `cleared` stages are known to be on no loop that stalls.
fn search_upstream(
  balanced: Balanced,
  cleared: Size,
  stage: Stage,
  path: [Queue],
  edit budget: Int,
) -> Finding {
  proved require finish_in_every_jam(balanced, cleared), stage < balanced.runs.size
  proved require is_path(balanced, path), path.size == 0 or path[0].producer == stage
  claim if result is :clear { finishes_if_short(balanced, path, stage) }
  claim if result is :stalled(found) {
    every queue in found.queues { balanced.pipeline.queues.has(queue) }
  }

  for at, index in balanced.pipeline.queues_at[stage] {
    invariant are_ruled_out(balanced, path, stage, balanced.pipeline.queues_at[stage][..at])

    budget -= path.size + 1
    if budget < 0 or path.size == longest_loop { return :gave_up }

    queue = balanced.pipeline.queues[index]
    if queue.consumer != stage or queue.producer < cleared { continue }

    longer = [queue] + path
    finding = if longer.find_where(link => link.consumer == queue.producer) is some(last) {
      play(balanced, longer[..last + 1], edit budget)
    } else {
      search_upstream(balanced, cleared, queue.producer, longer, edit budget)
    }

    if finding is not :clear { return finding }
  }

  :clear
}

// Passes items round the loop until it's back where it started, or stalls.
fn play(balanced: Balanced, queues: [Queue], edit budget: Int) -> Finding {
  proved require is_loop(balanced, queues)
  claim if result is :clear { never_stalls(queues) }
  claim if result is :stalled(found) {
    every queue in found.queues { queues.has(queue) }
  }

  periods = period_count(balanced, queues)
  var done = Count(0)  // by the first queue's producer
  while done < balanced.runs[queues[0].producer] / periods {
    invariant gets_past(queues, queues[0].producer, done)

    budget -= queues.size
    if budget < 0 { return :gave_up }

    var runs = done
    for at, queue in queues {
      invariant gets_past(queues, queues[if at == queues.size { 0 } else { at }].producer, runs)

      runs = runs_fed(balanced, queue, runs)
    }

    if runs == done { return :stalled(stall_at(balanced, queues, done)) }
    done = runs
  }

  proof one_period_decides(balanced, queues, periods)
  :clear
}

// Returns how many of its runs the consumer has input for, once the producer has made this many.
fn runs_fed(balanced: Balanced, queue: Queue, runs: Count) -> Count {
  fed = (i128(queue.produces) * runs + queue.start) / queue.consumes
  Int(min(fed, balanced.runs[queue.consumer]))
}

// A period is the loop's own shortest schedule. Returns how many of them make up the pipeline's.
fn period_count(balanced: Balanced, queues: [Queue]) -> divisors.Positive {
  proved require is_loop(balanced, queues)
  claim every queue in queues { balanced.runs[queue.producer] % result == 0 }

  var factor = divisors.Positive(balanced.runs[queues[0].producer])
  for at, queue in queues {
    runs = balanced.runs[queue.producer]
    prove every earlier in queues[..at + 1] {
      balanced.runs[earlier.producer] % divisors.euclid(factor, runs) == 0
    } by {
      divisors.gcd_divides_multiples(factor, runs, balanced.runs[earlier.producer])
    }

    factor = divisors.gcd(factor, runs)
  }

  factor
}

fn stall_at(balanced: Balanced, queues: [Queue], first_runs: Count) -> Stall {
  claim every queue in result.queues { queues.has(queue) }

  var done = List.filled(balanced.runs.size, Count(0))
  done[queues[0].producer] = first_runs
  for queue in queues {
    done[queue.consumer] = runs_fed(balanced, queue, done[queue.producer])
  }

  Stall(queues, done)
}
