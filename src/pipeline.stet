// A pipeline's stages, and the queues between them.
import graph

// A stage is known by its position in `Pipeline.names`.
pub type Stage = Size

// How many items one run of a stage adds to a queue, or takes from it.
pub type Rate = Int where it >= 1
pub type Count = Int where it >= 0

pub data Queue {
  line: Int,  // where the input declares it
  producer: Stage,
  produces: Rate,
  consumer: Stage,
  consumes: Rate,
  start: Count,  // what it holds before any stage runs
}

pub spec fn Queue.touches(self, stage: Int) -> Bool { stage == @producer or stage == @consumer }

// Given the stage at one end of the queue, returns the stage at the other.
pub fn Queue.across_from(self, stage: Stage) -> Stage {
  if stage == @producer { @consumer } else { @producer }
}

// Returns what the queue holds once each stage has run as often as `done` says. A rate times a
// number of runs may not fit in an Int, but it always fits in an i128.
pub fn Queue.held_after(self, done: [Count]) -> i128 {
  i128(@produces) * done[@producer] - i128(@consumes) * done[@consumer] + @start
}

pub type Pipeline {
  pub readonly names: List<Text>,
  pub readonly queues: List<Queue>,
  // For each stage, the positions of the queues that it adds to or takes from.
  pub readonly queues_at: List<List<Size>>,
}
  claim every queue in @queues {
    queue.producer < @names.size and queue.consumer < @names.size
  }
  claim @queues_at.size == @names.size
  claim every index, queue in @queues {
    @queues_at[queue.producer].has(index) and @queues_at[queue.consumer].has(index)
  }
  claim every stage, indexes in @queues_at {
    every index in indexes { index < @queues.size and @queues[index].touches(stage) }
  }

pub fn Pipeline.new(take names: List<Text>, take queues: List<Queue>) -> Pipeline {
  require queues.all(queue => queue.producer < names.size and queue.consumer < names.size)

  claim result.names == names and result.queues == queues

  var queues_at = List.filled(names.size, List<Size>())
  for index, queue in queues {
    queues_at[queue.producer].push(index)
    if queue.consumer != queue.producer { queues_at[queue.consumer].push(index) }
  }

  Pipeline { names, queues, queues_at }
}

// The stages and the queues together, as a measure of what it costs to visit them all.
pub fn Pipeline.size(self) -> Int { @names.size + @queues.size }

pub fn Pipeline.set_start(edit self, index: Size, start: Count) { @queues[index].start = start }

fn Pipeline.flow(self) -> graph.Graph {
  edges = @queues.map(queue => (Int(queue.producer), Int(queue.consumer)))
  graph.Graph.from_edges(@names.size, edges) else panic("over 2^30 stages or queues")
}

// Returns the stages from the highest rank to the lowest.
pub fn Pipeline.upstream_first(self) -> List<Stage> {
  @flow().strongly_connected_components().order.reversed().map(stage => Size(stage))
}

// Returns the queues of some loop, in the order that items flow, or none if there's no loop.
pub fn Pipeline.find_loop(self) -> List<Queue>? {
  claim if result is some(queues) {
    every queue in queues { @queues.has(queue) }
  }

  _ = @flow().reverse_toposort() catch cycle {
    stages = cycle.nodes.map(stage => Size(stage))
    return List.filled_by(
      stages.size,
      at => @queue_from(stages[at], stages[(at + 1) % stages.size]),
    )
  }

  none
}

fn Pipeline.queue_from(self, producer: Stage, consumer: Stage) -> Queue {
  claim @queues.has(result)

  for index in @queues_at[producer] {
    queue = @queues[index]
    if queue.producer == producer and queue.consumer == consumer { return queue }
  }

  panic("a queue joins each stage of a loop to the next")
}

// No queue leads to a stage of a higher rank than its producer's.
pub spec fn Pipeline.flows_down(self, ranks: [u32]) -> Bool {
  ranks.size == @names.size
    and every queue in @queues { ranks[queue.producer] >= ranks[queue.consumer] }
}

// Gives each stage a rank. Two stages share one just when items can flow from each to the other.
pub fn Pipeline.ranks(self) -> List<u32> {
  claim @flows_down(result)

  // The library doesn't prove the order of its components.
  ranks = @flow().strongly_connected_components().labels
  if @queues.any(queue => ranks[queue.producer] < ranks[queue.consumer]) {
    panic("a queue leads to a higher rank")
  }

  ranks
}

// Returns the same stages, with only the queues that are part of a loop.
pub fn Pipeline.only_loops(self, ranks: [u32]) -> Pipeline {
  require ranks.size == @names.size

  claim result.names == @names
  claim every queue in result.queues { @queues.has(queue) }
  claim every queue in @queues {
    if ranks[queue.producer] == ranks[queue.consumer] { result.queues.has(queue) }
  }

  Pipeline(@names, @queues.filter(queue => ranks[queue.producer] == ranks[queue.consumer]))
}
