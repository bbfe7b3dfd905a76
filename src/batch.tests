import ./helpers { solved }

// Returns the line of the queue that falls short, what it can gather and what the batch needs.
fn short_of(text: Str, name: Str) -> (Int, i128, i128)? {
  balanced = solved(text)
  stage = balanced.pipeline.names.find(name) else panic("{name} is a stage")
  found = try shortfall(balanced, stage)
  (found.queue.line, found.gathered, found.needed)
}

test "a stage on no loop but its own can always be batched" {
  text = "a 1 -> 1 b\nb 1 -> 1 a start 1\nb 1 -> 1 c\nc 1 -> 1 c start 1\nc 1 -> 9 d"
  expect short_of(text, each("c", "d")) is none
}

test "a loop needs items for all of the pipeline's runs, and not just for its own" {
  text = "a 1 -> 1 b start 1\nb 1 -> 3 c\nb 1 -> 1 a start"
  expect short_of("{text} 1", "a") == (3, 2, 3)
  expect short_of("{text} 1", "b") == (1, 2, 3)
  expect short_of("{text} 2", each("a", "b")) is none
}

test "items that are too few for a run along the way don't count" {
  text = "a 1 -> 2 b start 3\nb 2 -> 1 a start 1\na 1 -> 4 c"
  expect short_of(text, "a") == (2, 3, 4)
}

test "the tightest route decides, though it's the longest" {
  text = "a 1 -> 1 d start 3\na 1 -> 1 b start 1\nb 1 -> 1 c\nc 1 -> 1 d start 1\n"
  expect short_of("{text}d 1 -> 1 e\ne 1 -> 1 a\na 1 -> 4 f", "a") == (6, 2, 4)
}

test "a loop that passes one item round a trillion times isn't played" {
  n = 1_000_000_000_000
  text = "a 1 -> {n} z\nb 1 -> 1 c\nc 1 -> 1 b start 1\nc 1 -> 1 a\na 1 -> 1 b start"
  expect short_of("{text} {n}", "a") is none
  expect short_of("{text} {n - 1}", "a") == (4, n - 1, n)
}

test "a batch can need more than an Int can count" {
  most = Int.max_value()
  text = "a {most} -> {most} b start {most}\nb {most} -> {most} a start {most}\na 1 -> {most} c"
  expect short_of(text, "a") == (2, i128(most) * 2, i128(most) * most)
}
