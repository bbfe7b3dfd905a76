import random
import ./helpers { solved }
import ./model
import ./samples
import ./schedule { Scheduler }

// Returns whether it made a step. A stall ends the schedule too.
fn step(edit scheduler: Scheduler) -> Bool {
  (scheduler.next() catch _ { none }) is not none
}

test "a skip lands just where playing every step does" (seed: u64) {
  var rng = random.new(seed)
  (edges, _) = samples.uneven_tangle(edit rng, 2 + rng.below(5))
  balanced = solved(model.input_for(edges))
  for room in [Room.unlimited(balanced), Room.least(balanced, none)] {
    var skipping = Scheduler(balanced, room), playing = Scheduler(balanced, room), played = 0
    while step(edit skipping) {
      skipping.skip_laps()
      while played < skipping.steps() {
        expect step(edit playing)
        played += 1
      }

      expect skipping.progress.done == playing.progress.done
      expect skipping.progress.peaks == playing.progress.peaks
    }

    expect not step(edit playing)
  }
}

test "laps within laps within laps are skipped" {
  n = 1_000_000
  text = "a 1 -> 1 b\nb 1 -> {n} c\nc 1 -> {n} d\nd 1 -> {n} e"
  balanced = solved(text)
  var scheduler = Scheduler(balanced, Room.least(balanced, none)), played = 0
  while step(edit scheduler) {
    scheduler.skip_laps()
    played += 1
  }

  expect scheduler.steps() == 2 * n * n * n + n * n + n + 1 and played < 1000
}
