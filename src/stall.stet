// A loop of stages, each of which is waiting for items from the one before it.
import ./pipeline { Queue }
import ./progress { Count }

pub data Stall {
  queues: List<Queue>,  // in the order that items flow
  done: List<Count>,    // how often each stage of the pipeline had run
}
