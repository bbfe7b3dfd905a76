// A slow and obvious reading of the spec, which shares no code with the program. Stages are named
// s0, s1 and so on.
pub data Edge { from: Int, makes: Int, to: Int, takes: Int, start: Int }

pub fn input_for(edges: [Edge]) -> Text {
  edges.map(e => "s{e.from} {e.makes} -> {e.takes} s{e.to} start {e.start}\n").join("")
}

// Tries every way to give each stage from 1 to `most` runs. A stage with no queue gets 0.
pub fn fewest_runs(edges: [Edge], stages: Int, most: Int) -> List<Int>? {
  var solutions: List<List<Int>> = [[]]
  for stage in 0..stages {
    is_used = edges.any(e => e.from == stage or e.to == stage)
    choices = if is_used { List.filled_by(most, n => n + 1) } else { List.filled(1, 0) }
    solutions = solutions.flat_map(runs => choices.map(n => runs + [n])).filter(runs => {
      edges.all(e => max(e.from, e.to) > stage or runs[e.from] * e.makes == runs[e.to] * e.takes)
    })
  }

  solutions.min_by(runs => runs.sum())
}

// Runs a stage once, and returns what the queues then hold, or none if it lacks input.
fn after_run(edges: [Edge], held: [Int], stage: Int) -> List<Int>? {
  var next = copy held
  for i, e in edges {
    if e.to == stage { next[i] -= e.takes }
    if next[i] < 0 { return none }
    if e.from == stage { next[i] += e.makes }
  }

  next
}

// Runs any stage that can, until none can. One stage's run never blocks another's, so the order
// doesn't matter.
pub fn can_finish(edges: [Edge], runs: [Int], sizes: [Int]? = none) -> Bool {
  var left = copy runs, held = edges.map(e => e.start)
  if not fit(held, sizes) { return false }

  loop {
    before = left.sum()
    for stage in 0..left.size {
      if left[stage] > 0 and after_run(edges, held, stage) is some(next) and fit(next, sizes) {
        held = next
        left[stage] -= 1
      }
    }

    if left.sum() == before { return before == 0 }
  }
}

fn fit(held: [Int], sizes: [Int]?) -> Bool {
  limits = sizes else return true
  every i in 0..held.size { held[i] <= limits[i] }
}

pub data Printed { runs: List<Int>, order: List<Int>, sizes: List<Int> }

pub fn read_output(output: Str, stages: Int) -> Printed {
  sections = output.split_text("\n\n").list()
  expect sections.size == 3

  var printed = Printed { runs: List.filled(stages, 0), order: [], sizes: [] }
  for row in rows(sections[0]) { printed.runs[number(row[0][1..])] = number(row[1]) }
  for row in rows(sections[1]) {
    times = if row.size == 1 { 1 } else { number(row[1][1..]) }
    expect times <= 1000  // With damaged input, listing each run could take gigabytes.
    printed.order.grow_by(times, number(row[0][1..]))
  }

  printed.sizes = rows(sections[2]).map(row => number(row[5]))
  printed
}

fn rows(section: Str) -> List<List<Str>> { section.lines()[1..].map(line => line.words().list()) }

fn number(word: Str) -> Int { word.to_int() else panic("{word} isn't a number") }

// Plays the printed schedule one run at a time.
pub fn expect_sound(edges: [Edge], printed: Printed) {
  starts = edges.map(e => e.start)
  var held = copy starts, peaks = copy starts
  for stage in printed.order {
    held = after_run(edges, held, stage) else panic("s{stage} ran without enough input")
    for i, items in held { peaks[i] = max(peaks[i], items) }
  }

  expect held == starts
  expect peaks == printed.sizes
  for stage, runs in printed.runs { expect printed.order.count(ran => ran == stage) == runs }
}
