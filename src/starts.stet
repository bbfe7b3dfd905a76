// Chooses a number for each open start.
part proofs/starts

import ./balance
import ./clusters { Clusters }
import ./draft { Draft, spares_earlier }
import ./meaning { has_schedule }
import ./pipeline { Count, Pipeline, Queue, Stage }
import ./stall { Stall, is_copy, rules_out_like_loops }
import ./stall_search
import ./verdict { Runnable }

// More items never cause a stall, so while one start is chosen, the later ones stay at their
// highest.
pub fn choose(draft: Draft, take highest: Runnable) -> Runnable {
  proved require highest.balanced.pipeline == draft.highest
  claim draft.is_best_choice(result.balanced.pipeline)

  if draft.open_starts.is_empty() { return highest }

  clusters = Clusters.of(draft.highest)
  var queues = copy draft.highest.queues
  for index, queue in draft.highest.queues {
    invariant is_chosen_up_to(draft, queues, index) and is_best_so_far(draft, queues, index)

    open = draft.open_starts.get(queue.line) else {
      proof next_choice_is_best(draft, queues, index, queue.start)
      continue
    }

    start = if clusters.of_queue[index] is some(cluster) {
      fewest_items(queues, clusters.members[cluster], index, open.low)
    } else {
      open.low
    }

    // Any numbers that agree with ours so far have no more than `queues` does on the later lines.
    proof next_choice_is_best(draft, queues, index, start)
    queues[index].start = start
  }

  :runnable(chosen) = verdict.judge(Pipeline(draft.highest.names, queues))
    else panic("the chosen starts don't give a schedule")
  chosen
}

// Returns the fewest items, from `low` up to those it has, with which the queue at `index` doesn't
// stall its cluster.
fn fewest_items(queues: [Queue], cluster: [Size], index: Size, low: Count) -> Count {
  claim result == low or (low < result <= queues[index].start and needs(queues, index, result))

  at = cluster.find(index) else panic("a queue is in its own cluster")
  (loops, stages) = excerpt(queues, cluster)
  var trial = balance.solve(loops) catch _ {
    panic("a part of a balanced pipeline couldn't be balanced")
  }

  // A queue can't run short if it starts with all that a schedule takes from it.
  queue = trial.pipeline.queues[at]
  all_taken = i128(queue.consumes) * trial.runs[queue.consumer]
  var least = low, enough = Int(min(all_taken, queue.start))

  // Many queues need no more than their lowest. But far too few items can go round a loop
  // trillions of times before it stalls, so this try is brief, and the search comes down from
  // above.
  trial.set_start(at, low)
  if stall_search.finishes_soon(trial) { return low }

  while least < enough {
    invariant enough <= queues[index].start
    invariant least == low or (low < least <= enough and needs(queues, index, least))
    invariant are_copies(trial.pipeline.queues, queues, cluster, stages)
    invariant every other, position in cluster {
      other == at or trial.pipeline.queues[other].start == queues[position].start
    }

    guess = least + (enough - least) / 2
    trial.set_start(at, guess)
    if stall_search.any_stall(copy trial) is some(found) {
      proof stall_shows_need(queues, cluster, stages, trial.pipeline.queues, at, found)
      least = guess + 1
    } else {
      enough = guess
    }
  }

  least
}

// Returns a pipeline of just these queues, with their stages numbered afresh and left unnamed, and
// the number that each of its stages had before.
fn excerpt(queues: [Queue], indexes: [Size]) -> (Pipeline, List<Stage>) {
  claim are_copies(result.0.queues, queues, indexes, result.1)
  claim every at, index in indexes { result.0.queues[at].start == queues[index].start }

  var numbering = Numbering {}, copies = List<Queue>()
  for index in indexes {
    queue = queues[index]
    producer = numbering.number_of(queue.producer)
    consumer = numbering.number_of(queue.consumer)
    copies.push(Queue { ..queue, producer, consumer })
  }

  (Pipeline(List.filled(numbering.stages.size, ""), copies), numbering.stages)
}

// Numbers stages in the order that they're met.
type Numbering { stages: List<Stage> = [], numbers: Map<Stage, Stage> = Map() }
  claim every stage, number in @numbers { number < @stages.size and @stages[number] == stage }

fn Numbering.number_of(edit self, stage: Stage) -> Stage {
  claim result < @stages.size and @stages[result] == stage
  claim @stages == old @stages or @stages == old @stages + [stage]

  if @numbers.get(stage) is some(number) { return number }
  @numbers[stage] = @stages.size
  @stages.push(stage)
  @stages.size - 1
}
