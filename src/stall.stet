// A loop of stages, each of which is waiting for items from the one before it.
part proofs/stall

import ./meaning { Order, has_schedule, is_schedule, never_starves }
import ./pipeline { Count, Pipeline, Queue, Stage }
import ./proofs/schedules

pub type Stall {
  pub readonly queues: List<Queue>,  // in the order that items flow
  pub readonly done: List<Count>,    // how often each stage of the pipeline had run
}
  claim @queues.size > 0 and is_stalled(@queues, @done)

// The loop is turned to start from the queue that the input declares first.
pub fn Stall.new(in_order: [Queue], done: [Count]) -> Stall {
  claim every queue in result.queues { in_order.has(queue) }

  first = in_order.find_min_by(queue => queue.line) else panic("a stalled loop has a queue")
  queues = in_order[first..] + in_order[..first]
  if not is_stalled_loop(queues, done) { panic("a loop was called stalled, but it could go on") }
  Stall { queues, done }
}

fn is_stalled_loop(queues: [Queue], done: [Count]) -> Bool {
  claim if result { is_stalled(queues, done) }

  every at, queue in queues {
    queue.held_after(done) < queue.consumes
      and queue.producer == queues[if at == 0 { queues.size - 1 } else { at - 1 }].consumer
  }
}

// Each queue holds too little for its consumer, and its producer is waiting on one of them too.
pub spec fn is_stalled(queues: [Queue], done: [Count]) -> Bool {
  every queue in queues {
    queue.producer < done.size
      and queue.consumer < done.size
      and queue.start + queue.produces * done[queue.producer]
        < queue.consumes * (done[queue.consumer] + 1)
      and any other in queues { other.consumer == queue.producer }
  }
}
