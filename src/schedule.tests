import random
import ./helpers { solved }

// Returns the schedule, as in "4a b", and the most that each queue held.
fn plan(text: Str, batch: Str? = none) -> (Text, List<i128>) {
  balanced = solved(text)
  pipeline = balanced.pipeline
  batched = pipeline.names.find_where(name => name == batch)
  var scheduler = Scheduler(balanced, Room.least(balanced, batched), batched), words = List<Text>()
  while scheduler.next() is some(step) {
    name = pipeline.names[step.stage]
    words.push(if step.times == 1 { name } else { "{step.times}{name}" })
  }

  (words.join(" "), scheduler.progress.peaks)
}

expect plan("a 1 -> 4 b") == ("4a b", [4])
expect plan("a 2 -> 3 b") == ("2a b a b", [4])
expect plan("a 1 -> 1 a start 1\na 1 -> 3 b") == ("3a b", [1, 3])

test "items are pulled through, whatever the order of the lines" {
  expect plan("a 1 -> 1 b\nb 1 -> 1 c\nc 1 -> 2 d").0 == "a b c a b c d"
  expect plan("c 1 -> 2 d\nb 1 -> 1 c\na 1 -> 1 b").0 == "a b c a b c d"
}

test "the textbook converter gets its known least sizes" {
  expect plan("cd 1 -> 1 a\na 2 -> 3 b\nb 2 -> 7 c\nc 8 -> 7 d\nd 5 -> 1 dat").1 == [1, 4, 8, 14, 5]
}

test "a bypass grows in one go to hold what the slow route gathers" {
  n = 1_000_000_000_000
  expect plan("a 1 -> {n} b\nb {n} -> 1 c\na 1 -> 1 c") == ("{n}a b {n}c", [n, n, n])
}

test "a loop runs with just enough starting items, and stalls with one fewer" {
  expect plan("a 2 -> 3 b\nb 3 -> 2 a start 4") == ("2a b a b", [4, 4])
  expect plan("a 2 -> 3 b\nb 3 -> 2 a start 3") fails Stall { done: [1, 0], .. }
  expect plan("a 2 -> 2 a start 1") fails Stall { done: [0], .. }
}

test "a batch is one step, and only the queues beside it grow" {
  chain = "a 1 -> 1 b\nb 1 -> 1 c\nc 1 -> 1 d\nd 1 -> 1 e\ne 1 -> 2 f"
  expect plan(chain, "c") == ("a b a b 2c d e d e f", [1, 2, 2, 1, 2])
  expect plan(chain, "a") == ("2a b c d e b c d e f", [2, 1, 1, 1, 2])
  expect plan(chain, "f") == plan(chain)
}

test "starting items count toward a batch, and are cleared out of its way" {
  expect plan("a 2 -> 1 b start 3\nb 1 -> 3 c start 4", "b") == ("c 2a 6b c a", [7, 7])
}

test "a batch needs only one run's items in its own queue" {
  expect plan("a 1 -> 1 b\nb 2 -> 2 b start 3\nb 1 -> 3 c", "b") == ("3a 3b c", [3, 3, 3])
}

test "a batch of a trillion takes three steps, with or without a bypass" {
  n = 1_000_000_000_000
  expect plan("a {n} -> 1 b\nb 1 -> 1 c", "b") == ("a {n}b {n}c", [n, n])
  expect plan("a 1 -> 1 b\nb 1 -> {n} c\na 1 -> {n} c", "b") == ("{n}a {n}b c", [n, n, n])
  expect plan("a {n} -> {n + 1} b\nb {n - 1} -> {n} c", "b")
    == ("{n + 1}a {n}b {n - 1}c", [i128(n) * (n + 1), i128(n) * (n - 1)])
}

const extremes = [1, 2, 3, 1 << 31, 1 << 62, 3 << 61, Int.max_value() - 1, Int.max_value()]

// The policy's sums aren't proved to fit, and an overflow would come partway through the output.
test "the largest runs, rates and starting items don't stop a schedule" (seed: u64) {
  var rng = random.new(seed), text = ""
  runs = List.filled_by(5, _ => extremes[rng.below(extremes.size)])
  for _ in 0..=rng.below(8) {
    from = rng.below(4)
    to = from + 1 + rng.below(4 - from)
    unit = runs[from].gcd(runs[to])
    scale = if rng.below(2) == 0 { 1 } else { Int.max_value() / (max(runs[from], runs[to]) / unit) }
    start = if rng.below(2) == 0 { 0 } else { extremes[rng.below(extremes.size)] }
    text.add(
      "s{from} {runs[to] / unit * scale} -> {runs[from] / unit * scale} s{to} start {start}\n"
    )
  }

  balanced = solved(text)
  batches: [Stage?; 2] = [none, Size(rng.below(balanced.runs.size))]
  for batched in batches {
    var scheduler = Scheduler(balanced, Room.least(balanced, batched), batched)
    for _ in 0..100 {
      expect scheduler.next() is not none or scheduler.progress.is_finished()
    }
  }
}
