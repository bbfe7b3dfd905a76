import ./helpers { solved }

fn start(text: Str) -> Progress { Progress(solved(text)) }

test "a stage runs only as far as its input and its share allow" {
  var progress = start("a 2 -> 3 b start 1")
  expect progress.run(1, 9) == 0
  expect progress.run(0, 1) == 1
  expect progress.run(1, 9) == 1
  expect progress.run(0, 9) == 2
  expect not progress.is_finished()
  expect progress.run(1, 9) == 1
  expect progress.is_finished() and progress.peaks == [4]
  expect progress.held(progress.balanced.pipeline.queues[0]) == 1
}

test "a stage's own queue needs enough for one run, and never grows" {
  var primed = start("a 2 -> 2 a start 2\na 1 -> 5 b")
  expect primed.run(0, 9) == 5 and primed.peaks == [2, 5]

  var short = start("a 2 -> 2 a start 1\na 1 -> 5 b")
  expect short.run(0, 9) == 0
}

test "a queue can hold more than an Int can count" {
  most = Int.max_value()
  var progress = start("a {most} -> {most - 1} b start {most}")
  expect progress.run(0, most) == most - 1
  expect progress.peaks == [i128(most) * most]
  expect progress.run(1, most) == most and progress.is_finished()
}
