// Looks for a stall by giving every stage a turn. The scheduler stays with one stage's needs until
// they're met, so a long loop can keep it from ever trying another that stalls at once.
import ./balance { Balanced }
import ./pipeline { Pipeline }
import ./progress { Progress }
import ./stall { Stall }

// In each round, every stage runs as far as it can. Returns a loop that's stuck after the last.
pub fn stall_within(balanced: Balanced, rounds: Int) -> Stall? {
  claim if result is some(found) {
    every queue in found.queues { balanced.pipeline.queues.has(queue) }
  }

  var progress = Progress(balanced)
  for _ in 0..rounds {
    for stage, runs in balanced.runs { _ = progress.run(stage, runs) }
  }

  short = balanced.pipeline.queues.filter(queue => progress.held(queue) < queue.consumes)
  Stall(try Pipeline(balanced.pipeline.names, short).find_loop(), progress.done)
}
