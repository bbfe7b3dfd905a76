import random
import ./helpers { solved }
import ./model
import ./samples

// The steps and the sizes of the schedule that starts with this room.
fn outcome(balanced: Balanced, room: Room, batched: Stage? = none) -> Outcome {
  var budget = 100_000
  rehearse(Scheduler(balanced, room, batched), edit budget) else panic("it's short, or it repeats")
}

test "no size is larger than in the first try" (seed: u64) {
  var rng = random.new(seed)
  balanced = solved(model.input_for(samples.bypasses(edit rng).0))
  batches: [Stage?; 2] = [none, Size(rng.below(balanced.runs.size))]
  for batched in batches {
    first = outcome(balanced, Room.least(balanced, batched), batched)
    for index, size in outcome(balanced, room_for(balanced, batched), batched).peaks {
      expect size <= first.peaks[index]
    }
  }
}

const detect: Stage = 1

// Line 4 only needs one place, if `left`, `right` and `log` take turns `n` times.
fn bypassed_batch(n: Int) -> (Balanced, Room) {
  balanced = solved("""
    left 1 -> 1 detect
    right 2 -> 2 log
    imu {3 * n} -> 3 log
    left 1 -> 1 log
    right 1 -> 1 detect
    imu {n} -> 1 detect start {n + 1}
    """)

  (balanced, Room.least(balanced, detect))
}

test "the first try stands once the limit is reached" {
  (balanced, least) = bypassed_batch(3)
  expect better_sizes(balanced, detect, least, 100) == [3, 2, 9, 1, 3, 7]
  expect better_sizes(balanced, detect, least, each(0..25)) is none
}

test "steps that repeat are free, unless a smaller size adds them to the schedule" {
  (balanced, least) = bypassed_batch(1_000_000_000)
  expect better_sizes(balanced, detect, least, 1_000_000) is none
  expect better_sizes(balanced, detect, least, 1_000_001_000) is some(sizes) and sizes[3] == 1
}

test "a first try that wastes nothing stands, though a queue grew in it" {
  balanced = solved("a 1 -> 4 b\nb 4 -> 1 c\na 1 -> 1 c")
  least = Room.least(balanced, none)
  expect outcome(balanced, least).peaks != least.sizes and room_for(balanced, none) == least
}

test "a trillion steps that repeat are within the limit" {
  n = 1_000_000_000_000
  balanced = solved("cam 1 -> 1 blend\ncam 1 -> {2 * n} stats\nstats {2 * n} -> 1 blend start {n}")
  expect outcome(balanced, room_for(balanced, none))
    == Outcome { peaks: [n, 2 * n, 2 * n], steps: 5, stops_short: false }
}
