part of starts

// `theirs` are the same queues, and none of them starts with more items.
spec fn are_no_fuller(theirs: [Queue], queues: [Queue]) -> Bool {
  theirs.size == queues.size and every index, queue in queues {
    theirs[index] == Queue { ..queue, start: theirs[index].start }
      and theirs[index].start <= queue.start
  }
}

// Unless some queue gets more than it has here, the one at `index` needs this many items.
spec fn needs(queues: [Queue], index: Size, items: Int) -> Bool {
  index < queues.size and every other: Pipeline {
    if are_no_fuller(other.queues, queues) and has_schedule(other) {
      other.queues[index].start >= items
    }
  }
}

// The first `count` queues of `chosen` have no more than any numbers that give a schedule, up to
// the first line where they differ.
spec fn is_best_so_far(draft: Draft, chosen: [Queue], count: Int) -> Bool {
  0 <= count <= chosen.size and every other: Pipeline {
    if draft.allows(other) and has_schedule(other) { spares_earlier(chosen[..count], other.queues) }
  }
}

// The first `count` queues have a number from their range, and the rest are at their highest.
spec fn is_chosen_up_to(draft: Draft, chosen: [Queue], count: Int) -> Bool {
  chosen.size == draft.highest.queues.size and every index, queue in draft.highest.queues {
    start = chosen[index].start
    chosen[index] == Queue { ..queue, start }
      and draft.lowest(queue) <= start <= queue.start
      and (index < count or start == queue.start)
  }
}

proof fn next_choice_is_best(draft: Draft, chosen: [Queue], index: Size, start: Count) {
  require index < chosen.size, is_chosen_up_to(draft, chosen, index)
  require is_best_so_far(draft, chosen, index)
  require start == draft.lowest(draft.highest.queues[index]) or needs(chosen, index, start)

  spec next = chosen.with_item_at(index, Queue { ..chosen[index], start })
  claim is_best_so_far(draft, next, index + 1)
}

// Each of `copies` has the stages and the rates of the queue that `indexes` names.
spec fn are_copies(copies: [Queue], queues: [Queue], indexes: [Size], stages: [Stage]) -> Bool {
  copies.size == indexes.size and every at, index in indexes {
    index < queues.size and is_copy(copies[at], queues[index], stages)
  }
}

// A stall of the trial is a stall of any pipeline that has no more items on those queues.
proof fn stall_shows_need(
  queues: [Queue],
  cluster: [Size],
  stages: [Stage],
  trial: [Queue],
  at: Size,
  stall: Stall,
) {
  require are_copies(trial, queues, cluster, stages), at < cluster.size
  require every other, index in cluster { other == at or trial[other].start == queues[index].start }
  require every queue in stall.queues { trial.has(queue) }
  claim needs(queues, cluster[at], trial[at].start + 1)

  prove every other: Pipeline {
    if are_no_fuller(other.queues, queues) and other.queues[cluster[at]].start <= trial[at].start {
      not has_schedule(other)
    }
  } by {
    rules_out_like_loops(stall, other, stages)
  }
}
