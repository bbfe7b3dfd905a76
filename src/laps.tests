import random
import ./helpers { solved }
import ./model
import ./samples
import ./schedule { Rehearsal, Scheduler }

// Returns whether it made a step. A stall ends the schedule too.
fn step(edit scheduler: Scheduler) -> Bool {
  (scheduler.next() catch _ { none }) is not none
}

test "a skip lands just where playing every step does" (seed: u64) {
  var rng = random.new(seed)
  (edges, _) = samples.uneven_tangle(edit rng, 2 + rng.below(5))
  balanced = solved(model.input_for(edges))
  for room in [Room.unlimited(balanced), Room.least(balanced, none)] {
    var skipping = Rehearsal(Scheduler(balanced, room, none))
    var playing = Scheduler(balanced, room, none), played = 0
    while (skipping.advance() catch _ { false }) {
      while played < skipping.steps_covered() {
        expect step(edit playing)
        played += 1
      }

      expect skipping.scheduler.progress.done == playing.progress.done
      expect skipping.scheduler.progress.peaks == playing.progress.peaks
    }

    expect not step(edit playing)
  }
}

test "laps within laps within laps are skipped" {
  n = 1_000_000
  text = "a 1 -> 1 b\nb 1 -> {n} c\nc 1 -> {n} d\nd 1 -> {n} e"
  balanced = solved(text)
  var rehearsal = Rehearsal(Scheduler(balanced, Room.least(balanced, none), none))
  while rehearsal.advance() {}

  expect rehearsal.steps_covered() == 2 * n * n * n + n * n + n + 1
  expect rehearsal.steps_played < 1000
}
