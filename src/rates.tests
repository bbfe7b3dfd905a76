import ./helpers { parsed }

fn ratios_of(text: Str) -> List<(Int, Int)?> {
  pipeline = parsed(text)
  relative_runs(pipeline, Forest.of(pipeline)).map(ratio => ratio.to_ints())
}

fn mismatched_lines(text: Str) -> List<Int> {
  _ = ratios_of(text) catch Mismatch(found) {
    return [found.queue.line] + found.path.map(queue => queue.line)
  }

  []
}

expect ratios_of("a 1 -> 4 b\nc 6 -> 4 b\nx 3 -> 1 y") == [(1, 1), (1, 4), (1, 6), (1, 1), (3, 1)]

test "a mismatch names only the queues that disagree" {
  expect mismatched_lines("in 1 -> 1 a\na 1 -> 1 b\nb 1 -> 2 c\na 1 -> 1 c\nc 1 -> 1 out")
    == [3, 2, 4]
  expect mismatched_lines("a 1 -> 1 b\na 1 -> 2 b") == [2, 1]
  expect mismatched_lines("a 1 -> 1 b\nb 2 -> 1 b start 9") == [2]
  expect mismatched_lines("a 2 -> 4 b\na 1 -> 2 b\nb 3 -> 3 b") == []
}

test "rates are compared exactly, far beyond 64 bits" {
  var routes = ""
  for route in ["x", "y"] {
    routes.add("in 1 -> 1 {route}0\n")
    for i in 0..10 { routes.add("{route}{i} {1 << 62} -> 3 {route}{i + 1}\n") }
  }

  expect mismatched_lines("{routes}x10 {1 << 62} -> {1 << 62} y10").is_empty()
  expect mismatched_lines("{routes}x10 {1 << 62} -> {(1 << 62) + 1} y10").size == 23
}
