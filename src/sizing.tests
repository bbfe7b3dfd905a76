import random
import ./helpers { solved }
import ./model
import ./samples

// The steps and the sizes of the schedule that starts with this room.
fn outcome(balanced: Balanced, room: Room, batched: Stage? = none) -> Outcome {
  var sizer = Sizer { balanced, batched, steps_left: 100_000 }
  sizer.outcome(room)
}

test "no size is larger than in the first schedule" (seed: u64) {
  var rng = random.new(seed)
  balanced = solved(model.input_for(samples.bypasses(edit rng).0))
  batches: [Stage?; 2] = [none, Size(rng.below(balanced.runs.size))]
  for batched in batches {
    first = outcome(balanced, Room.least(balanced, batched), batched)
    for index, size in outcome(balanced, room_for(balanced, batched), batched).peaks {
      expect size <= first.peaks[index]
    }
  }
}

const detect: Stage = 1

// Line 4 only needs one place, if `left`, `right` and `log` take turns `n` times.
fn bypassed_batch(n: Int) -> Balanced {
  solved("""
    left 1 -> 1 detect
    right 2 -> 2 log
    imu {3 * n} -> 3 log
    left 1 -> 1 log
    right 1 -> 1 detect
    imu {n} -> 1 detect start {n + 1}
    """)
}

fn sizes_beside_batch(n: Int, limit: Int) -> List<i128> {
  balanced = bypassed_batch(n)
  var sizer = Sizer { balanced, batched: detect, steps_left: limit }
  sizer.best_room(Room.least(balanced, detect)).sizes
}

test "the search stops once the limit is reached" {
  expect sizes_beside_batch(3, limit: 100) == [3, 2, 9, 1, 3, 7]
  expect sizes_beside_batch(3, limit: each(0..25)) fails OutOfSteps {}
}

test "past the limit, the first schedule stands" {
  balanced = bypassed_batch(1_000_000_000)
  expect room_for(balanced, detect) == Room.least(balanced, detect)
}

test "steps that repeat are free, unless a smaller size adds them to the schedule" {
  expect sizes_beside_batch(1_000_000_000, limit: 1_000_000) fails OutOfSteps {}
  expect sizes_beside_batch(1_000_000_000, limit: 1_000_001_000)[3] == 1
}

test "a first schedule that wastes nothing stands, though a queue grew in it" {
  balanced = solved("a 1 -> 4 b\nb 4 -> 1 c\na 1 -> 1 c")
  least = Room.least(balanced, none)
  expect outcome(balanced, least).peaks != least.sizes and room_for(balanced, none) == least
}

test "a trillion steps that repeat are within the limit" {
  n = 1_000_000_000_000
  balanced = solved("cam 1 -> 1 blend\ncam 1 -> {2 * n} stats\nstats {2 * n} -> 1 blend start {n}")
  expect outcome(balanced, room_for(balanced, none))
    == Outcome { peaks: [n, 2 * n, 2 * n], steps: 5 }
}
