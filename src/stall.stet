// A loop of stages, each of which is waiting for items from the one before it.
import ./pipeline { Count, Queue }

pub data Stall {
  queues: List<Queue>,  // in the order that items flow
  done: List<Count>,    // how often each stage of the pipeline had run
}

// Returns the same loop, starting from the queue that the input declares first.
pub fn Stall.from_first_line(self) -> Stall {
  first = @queues.find_min_by(queue => queue.line) else panic("a stalled loop has a queue")
  Stall { queues: @queues[first..] + @queues[..first], done: @done }
}
