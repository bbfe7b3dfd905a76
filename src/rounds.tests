import ./helpers { solved }

fn stalled_lines(text: Str, rounds: Int) -> List<Int>? {
  found = try stall_within(solved(text), rounds)
  found.queues.map(queue => queue.line)
}

test "a stall is found once the rounds reach it" {
  text = "a 2 -> 3 b\nb 3 -> 2 a start 3"
  expect stalled_lines(text, 0) is none
  expect stalled_lines(text, 1) == [1, 2]
}

test "a loop that can go on is never called stalled, even once it has had its runs" {
  expect stalled_lines("a 2 -> 3 b\nb 3 -> 2 a start 4", each(0..5)) is none
}

test "only the queues that are short are named, in the order that items flow" {
  expect stalled_lines("a 1 -> 1 b start 1\nc 1 -> 1 a\na 1 -> 1 b\nb 1 -> 1 c", 1) == [2, 3, 4]
  expect stalled_lines("a 1 -> 1 b\nb 1 -> 1 b", 1) == [2]
}
