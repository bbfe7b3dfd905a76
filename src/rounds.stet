// Looks for a stall by giving every stage a turn. src/stall_search.stet says when, and why.
import ./balance { Balanced }
import ./laps { Laps }
import ./pipeline { Pipeline }
import ./progress { Progress }
import ./room { Room }
import ./stall { Stall }

// In each round, every stage runs as far as it can. Looks for a stall after 1, 2, 4 and so on,
// up to `rounds`. Rounds that repeat are skipped, and it gives up after `most_played` others.
pub fn stall_within(balanced: Balanced, rounds: Int, most_played: Int = Int.max_value()) -> Stall? {
  claim if result is some(found) {
    every queue in found.queues { balanced.pipeline.queues.has(queue) }
  }

  room = Room.unlimited(balanced)
  var progress = Progress(balanced), laps = Laps(batched: none), next_look: i128 = 1
  for _ in 0..most_played {
    if next_look > rounds { break }

    for stage, runs in balanced.runs { _ = progress.run(stage, runs) }
    laps.after_step(edit progress, room, last_step: next_look)
    if laps.steps < next_look { continue }

    if stalled_loop(progress) is some(found) { return found }
    next_look *= 2
  }

  none
}

fn stalled_loop(progress: Progress) -> Stall? {
  claim if result is some(found) {
    every queue in found.queues { progress.balanced.pipeline.queues.has(queue) }
  }

  pipeline = progress.balanced.pipeline
  short = pipeline.queues.filter(queue => progress.held(queue) < queue.consumes)
  Stall(try Pipeline(pipeline.names, short).find_loop(), progress.done)
}
