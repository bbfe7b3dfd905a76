// Chooses a number for each open start.
import ./draft { Draft }
import ./pipeline { Count, Pipeline }
import ./verdict { Runnable }

// More items never cause a stall, so while one start is chosen, the later ones stay at their
// highest.
pub fn choose(draft: Draft, take highest: Runnable) -> Runnable {
  proved require highest.balanced.pipeline == draft.highest
  claim draft.is_best_choice(result.balanced.pipeline)

  if draft.open_starts.is_empty() { return highest }

  var queues = copy draft.highest.queues
  for index, queue in draft.highest.queues {
    open = draft.open_starts.get(queue.line) else continue
    so_far = Pipeline(copy draft.highest.names, copy queues)
    queues[index].start = fewest_items(so_far, index, open.low)
  }

  :runnable(chosen) = verdict.judge(Pipeline(draft.highest.names, queues))
    else panic("the chosen starts don't give a schedule")
  chosen
}

// Returns the fewest items, from `low` up to those it has, with which the queue causes no stall.
fn fewest_items(pipeline: Pipeline, index: Size, low: Count) -> Count {
  var least = low, enough = pipeline.queues[index].start
  while least < enough {
    guess = least + (enough - least) / 2
    var queues = copy pipeline.queues
    queues[index].start = guess
    if verdict.judge(Pipeline(copy pipeline.names, queues)) is :stalled(_) {
      least = guess + 1
    } else {
      enough = guess
    }
  }

  least
}
