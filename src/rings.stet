// Looks for a stall in each ring by itself. A ring is a loop that passes no stage twice, and a
// pipeline only stalls if one of its rings does.
//
// A ring is never held to the pace of another, so it takes no more turns than its slowest stage has
// runs. But there can be exponentially many rings, so the search has a budget.
part proofs/rings

import ./balance { Balanced }
import ./divisors
import ./meaning { RunCounts, balances, has_schedule }
import ./pipeline { Count, Queue, Stage }
import ./proofs/jams { is_jam, is_short, jams_decide }
import ./stall { Stall }

pub type Finding = clear | stalled(Stall) | gave_up

// The search recurses for each queue of a ring.
const longest_ring = 1000

// The budget is in visits to a queue.
pub fn try_each(balanced: Balanced, budget: Int) -> Finding {
  claim if result is :clear { has_schedule(balanced.pipeline) }
  claim if result is :stalled(found) {
    every queue in found.queues { balanced.pipeline.queues.has(queue) }
  }

  var left = budget
  for stage in 0..balanced.runs.size {
    // No jam holds up an earlier stage, so the search can stop wherever it reaches one.
    invariant finish_in_every_jam(balanced, stage)

    finding = search_upstream(balanced, stage, stage, [], edit left)
    if finding is not :clear { return finding }
  }

  proof jams_decide(balanced)
  :clear
}

// Tries each ring that lies upstream of `stage`, or goes on from it along the path. The first
// `cleared` stages are known to be on no ring that stalls.
fn search_upstream(
  balanced: Balanced,
  cleared: Size,
  stage: Stage,
  path: [Queue],
  edit budget: Int,
) -> Finding {
  proved require finish_in_every_jam(balanced, cleared), stage < balanced.runs.size
  proved require is_path(balanced, path), path.size == 0 or path[0].producer == stage
  claim if result is :clear { finishes_if_short(balanced, path, stage) }
  claim if result is :stalled(found) {
    every queue in found.queues { balanced.pipeline.queues.has(queue) }
  }

  for at, index in balanced.pipeline.queues_at[stage] {
    invariant are_ruled_out(balanced, path, stage, balanced.pipeline.queues_at[stage][..at])

    budget -= path.size + 1
    if budget < 0 or path.size == longest_ring { return :gave_up }

    queue = balanced.pipeline.queues[index]
    if queue.consumer != stage or queue.producer < cleared { continue }

    longer = [queue] + path
    finding = if longer.find_where(link => link.consumer == queue.producer) is some(last) {
      play(balanced, longer[..last + 1], edit budget)
    } else {
      search_upstream(balanced, cleared, queue.producer, longer, edit budget)
    }

    if finding is not :clear { return finding }
  }

  :clear
}

// Passes items round the ring until it's back where it started, or stuck.
fn play(balanced: Balanced, ring: [Queue], edit budget: Int) -> Finding {
  proved require is_ring(balanced, ring)
  claim if result is :clear { is_never_stuck(ring) }
  claim if result is :stalled(found) {
    every queue in found.queues { ring.has(queue) }
  }

  repeats = common_factor(balanced, ring)
  var done = Count(0)  // by the first queue's producer
  while done < balanced.runs[ring[0].producer] / repeats {
    invariant gets_past(ring, ring[0].producer, done)

    budget -= ring.size
    if budget < 0 { return :gave_up }

    var runs = done
    for at, queue in ring {
      invariant gets_past(ring, ring[if at == ring.size { 0 } else { at }].producer, runs)

      runs = runs_fed(balanced, queue, runs)
    }

    if runs == done { return :stalled(stall_at(balanced, ring, done)) }
    done = runs
  }

  proof one_period_decides(balanced, ring, repeats)
  :clear
}

// Returns how many of its runs the consumer has input for, once the producer has made this many.
fn runs_fed(balanced: Balanced, queue: Queue, runs: Count) -> Count {
  fed = (i128(queue.produces) * runs + queue.start) / queue.consumes
  Int(min(fed, balanced.runs[queue.consumer]))
}

// Returns how many of the ring's own schedules make up the pipeline's.
fn common_factor(balanced: Balanced, ring: [Queue]) -> divisors.Positive {
  proved require is_ring(balanced, ring)
  claim every queue in ring { balanced.runs[queue.producer] % result == 0 }

  var factor = divisors.Positive(balanced.runs[ring[0].producer])
  for at, queue in ring {
    runs = balanced.runs[queue.producer]
    prove every earlier in ring[..at + 1] {
      balanced.runs[earlier.producer] % divisors.euclid(factor, runs) == 0
    } by {
      divisors.gcd_divides_multiples(factor, runs, balanced.runs[earlier.producer])
    }

    factor = divisors.gcd(factor, runs)
  }

  factor
}

fn stall_at(balanced: Balanced, ring: [Queue], first_runs: Count) -> Stall {
  claim every queue in result.queues { ring.has(queue) }

  var done = List.filled(balanced.runs.size, Count(0))
  done[ring[0].producer] = first_runs
  for queue in ring {
    done[queue.consumer] = runs_fed(balanced, queue, done[queue.producer])
  }

  Stall(ring, done)
}
