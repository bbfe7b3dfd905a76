// A pipeline as its input describes it, with some starting items left for the command to choose.
import ./meaning { has_schedule }
import ./pipeline { Count, Pipeline, Queue }

pub data OpenStart {
  low: Count,
  word: Text,    // as the input has it
  offset: Size,  // of that word, in the input's bytes
}

pub data Draft {
  highest: Pipeline,                 // with every open start at the top of its range
  open_starts: Map<Int, OpenStart>,  // by line
} where highest.queues.all(queue => (open_starts.get(queue.line)?.low else 0) <= queue.start)

// Given a queue of `highest`, returns the fewest items that it may start with.
pub spec fn Draft.lowest(self, queue: Queue) -> Int {
  if @open_starts.get(queue.line) is some(open) { open.low } else { queue.start }
}

// The pipeline is this one, with a number from its range in place of each open start.
pub spec fn Draft.allows(self, pipeline: Pipeline) -> Bool {
  pipeline.names == @highest.names
    and pipeline.queues.size == @highest.queues.size
    and every index, queue in @highest.queues {
      start = pipeline.queues[index].start
      pipeline.queues[index] == Queue { ..queue, start } and @lowest(queue) <= start <= queue.start
    }
}

// Some numbers within the ranges give a schedule.
pub spec fn Draft.can_be_scheduled(self) -> Bool {
  any pipeline: Pipeline { @allows(pipeline) and has_schedule(pipeline) }
}

// These numbers give a schedule. Any others that do have more on the first line where they differ.
pub spec fn Draft.is_best_choice(self, chosen: Pipeline) -> Bool {
  @allows(chosen) and has_schedule(chosen) and every other: Pipeline {
    if @allows(other) and has_schedule(other) { spares_earlier(chosen.queues, other.queues) }
  }
}

// At each of its queues, `ours` starts with no more than `theirs`, unless they differed earlier.
pub spec fn spares_earlier(ours: [Queue], theirs: [Queue]) -> Bool {
  ours.size <= theirs.size and every index, queue in ours {
    queue.start <= theirs[index].start
      or any earlier in 0..index { ours[earlier].start != theirs[earlier].start }
  }
}

// More items never cause a stall, so if the highest numbers give no schedule, none do.
pub proof fn highest_decides(draft: Draft) {
  claim if draft.can_be_scheduled() { has_schedule(draft.highest) }
}

// No item is spare: taking some away from the best choice, and adding none, leaves no schedule.
pub proof fn no_item_is_spare(draft: Draft, chosen: Pipeline, fewer: Pipeline) {
  require draft.is_best_choice(chosen), draft.allows(fewer)
  require every index, queue in chosen.queues { fewer.queues[index].start <= queue.start }
  require any index, queue in chosen.queues { fewer.queues[index].start < queue.start }
  claim not has_schedule(fewer)
}
