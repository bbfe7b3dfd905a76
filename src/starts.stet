// Chooses a number for each open start.
import ./balance { Balanced }
import ./clusters { Clusters }
import ./draft { Draft }
import ./pipeline { Count, Pipeline, Queue, Stage }
import ./schedule { Scheduler }
import ./verdict { Runnable }

// More items never cause a stall, so while one start is chosen, the later ones stay at their
// highest.
pub fn choose(draft: Draft, take highest: Runnable) -> Runnable {
  proved require highest.balanced.pipeline == draft.highest
  claim draft.is_best_choice(result.balanced.pipeline)

  if draft.open_starts.is_empty() { return highest }

  clusters = Clusters.of(draft.highest)
  var queues = copy draft.highest.queues
  for index, queue in draft.highest.queues {
    open = draft.open_starts.get(queue.line) else continue
    queues[index].start = if clusters.of_queue[index] is some(cluster) {
      fewest_items(queues, clusters.members[cluster], index, open.low)
    } else {
      open.low
    }
  }

  :runnable(chosen) = verdict.judge(Pipeline(draft.highest.names, queues))
    else panic("the chosen starts don't give a schedule")
  chosen
}

// Returns the fewest items, from `low` up to those it has, with which the queue at `index` doesn't
// stall its cluster.
fn fewest_items(queues: [Queue], cluster: [Size], index: Size, low: Count) -> Count {
  at = cluster.find(index) else panic("a queue is in its own cluster")
  var trial = balance.solve(excerpt(queues, cluster)) catch _ {
    panic("a part of a balanced pipeline couldn't be balanced")
  }

  // A queue can't run short if it starts with all that a schedule takes from it.
  queue = trial.pipeline.queues[at]
  all_taken = i128(queue.consumes) * trial.runs[queue.consumer]
  var least = low, enough = Int(min(all_taken, queue.start))

  // Many queues need no more than their lowest. But far too few items can circle a loop trillions
  // of times before it stalls, so this try is brief, and the search comes down from above.
  trial.set_start(at, low)
  if finishes_soon(trial) { return low }

  while least < enough {
    guess = least + (enough - least) / 2
    trial.set_start(at, guess)
    if verdict.stall_in_loops(copy trial) is none { enough = guess } else { least = guess + 1 }
  }

  least
}

// Returns whether a few steps for each stage make a whole schedule. If not, there may still be one.
fn finishes_soon(take loops: Balanced) -> Bool {
  most_steps = 8 * loops.runs.size
  var scheduler = Scheduler.with_any_room(loops)
  for _ in 0..most_steps {
    step = scheduler.next() catch _ { return false }
    if step is none { return true }
  }

  false
}

// Returns a pipeline of just these queues, with their stages numbered afresh and left unnamed.
fn excerpt(queues: [Queue], indexes: [Size]) -> Pipeline {
  var numbers = Map<Stage, Stage>(), kept = List<Queue>()
  for index in indexes {
    queue = queues[index]
    producer = number_of(queue.producer, edit numbers)
    consumer = number_of(queue.consumer, edit numbers)
    kept.push(Queue { ..queue, producer, consumer })
  }

  Pipeline(List.filled(numbers.size, ""), kept)
}

fn number_of(stage: Stage, edit numbers: Map<Stage, Stage>) -> Stage {
  next = numbers.size
  numbers.get_or_insert(stage, next)
}
