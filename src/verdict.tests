import ./helpers { parsed }

fn verdict_on(text: Str) -> Verdict { judge(parsed(text)) }

pub fn stalled_lines(text: Str) -> List<Int>? {
  :stalled(found) = verdict_on(text) else return none
  found.queues.map(queue => queue.line)
}

test "a stall names its loop in order, and not the stages that wait behind it" {
  expect stalled_lines("in 1 -> 1 a\na 1 -> 1 b\nc 1 -> 1 a\nb 1 -> 1 c\nc 1 -> 1 out") == [2, 4, 3]
  expect stalled_lines("a 1 -> 1 b\nb 1 -> 1 a start 1\nb 1 -> 1 c\nc 1 -> 1 b") == [3, 4]
  expect stalled_lines("a 1 -> 1 b\nx 1 -> 1 x") == [2]
}

test "a stall gives the most that its stages could run, even if another loop stops them sooner" {
  text = "a 1 -> 4 b\nb 4 -> 1 a start 3\nup 1 -> 1 up\nup 1 -> 1 a"
  expect verdict_on(text) is :stalled(found) and found.done == [3, 0, 0]
}

test "a pipeline with both faults has mismatched rates" {
  expect verdict_on("a 1 -> 1 b\nb 1 -> 1 a\nx 1 -> 2 x") is :mismatched(_)
}

test "a mismatch isn't called a stall, though it would drain its loop" {
  expect verdict_on("a 1 -> 1 b\nb 1 -> 2 a start {each(0, 1, 2, 1000)}") is :mismatched(_)
}

test "loops are judged without running the whole schedule" {
  busy = "a 1 -> 1 b\nb 1 -> 1 a start 1\nb 1 -> {1 << 60} c\nc 1 -> 1 d\n"
  expect stalled_lines("{busy}d 1 -> 1 c") == [4, 5]
  expect verdict_on("{busy}d 1 -> 1 c start 1") is :runnable(_)
}

test "too many runs come before a stall, and only from 2^63 on" {
  stalled = "x 1 -> 1 x\n"
  expect verdict_on("{stalled}a {1 << 62} -> 1 b\nb 2 -> 1 c") is :too_many_runs
  expect verdict_on("{stalled}a {Int.max_value() / 7} -> 1 b\nb 7 -> 1 c") is :stalled(_)
}
