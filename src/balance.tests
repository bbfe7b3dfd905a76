import ./helpers { solved }

fn runs_of(text: Str) -> List<Runs> { solved(text).runs }

expect runs_of("lidar 1 -> 4 mapper") == [4, 1]
expect runs_of("a 6 -> 4 b\nb 10 -> 15 a") == [2, 3]
expect runs_of("a 5 -> 5 a") == [1]

test "the textbook converter from 44.1 kHz to 48 kHz" {
  expect runs_of("cd 1 -> 1 a\na 2 -> 3 b\nb 2 -> 7 c\nc 8 -> 7 d\nd 5 -> 1 dat")
    == [147, 147, 98, 28, 32, 160]
}

test "separate parts don't scale each other" {
  expect runs_of("a 1 -> 4 b\nc 1 -> 3 d\ne 1 -> 6 b") == [4, 1, 3, 1, 6]
}

test "runs are refused only when they don't fit in an Int" {
  most = Int.max_value()
  expect runs_of("a 1 -> {most} b\nb {most} -> 1 c") == [most, 1, most]
  expect runs_of("a {most} -> {most - 1} b") == [most - 1, most]
  expect runs_of("a {most} -> 1 b\nb 2 -> 1 c") fails TooManyRuns {}
  expect runs_of("a 1 -> {most} b\na 1 -> 2 c") fails TooManyRuns {}
  expect runs_of("a {most} -> 1 b\na 1 -> 2 c") fails TooManyRuns {}
}

test "a mismatch is still a mismatch where the runs wouldn't fit" {
  most = Int.max_value()
  expect runs_of("a {most} -> 1 b\nb {most} -> 1 c\nc 1 -> 2 c") fails rates.Mismatch { .. }
}
