// A pipeline's stages, and the queues between them.

// A stage is known by its position in `Pipeline.names`.
pub type Stage = Size

// How many items one run of a stage adds to a queue, or takes from it.
pub type Rate = Int where it >= 1
pub type Items = Int where it >= 0

pub data Queue {
  line: Int,  // where the input declares it
  producer: Stage,
  produces: Rate,
  consumer: Stage,
  consumes: Rate,
  start: Items,  // what it holds before any stage runs
}

pub type Pipeline { pub readonly names: List<Text>, pub readonly queues: List<Queue> }
  claim every queue in @queues {
    queue.producer < @names.size and queue.consumer < @names.size
  }

pub fn Pipeline.new(take names: List<Text>, take queues: List<Queue>) -> Pipeline {
  require queues.all(queue => queue.producer < names.size and queue.consumer < names.size)

  Pipeline { names, queues }
}
